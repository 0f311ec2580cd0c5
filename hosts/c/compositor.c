// A toy compositor. It reads events from standard input, one on each line, reports them to the
// arbiter, and prints what a real one would then do. The line's number is the event's time.
//
//   launch                    open ID WORKSPACE [LAUNCH]    click ID    switch WORKSPACE
//   type                      dialog ID OWNER [LAUNCH]      close ID    move ID WORKSPACE
//   outside                   modal ID OWNER [LAUNCH]       activate ID [LAUNCH]
//   desktop                   minimize ID                   lower ID
//
// A line may end with one carriage return. With any other, or with a zero byte, it isn't an event.
//
// It exits with 0 at the end of the input, 1 if a read or a write fails, and otherwise 2 at a line
// that isn't an event.
#define _POSIX_C_SOURCE 200809L
#include <errno.h>
#include <inttypes.h>
#include <signal.h>
#include <stdio.h>
#include <stdlib.h>
#include <string.h>

#include "arbiter.h"

typedef struct {
  arbiter_Arbiter arbiter;
  // Where keys go. Only the arbiter's instructions change it.
  arbiter_U64OrNone keyboard;
} Compositor;

static void print_minimized(Compositor *self) {
  arbiter_U64Slice stack = arbiter_Arbiter_stack(&self->arbiter);
  bool has_any = false;
  printf("  minimized:");
  for (size_t i = 0; i < stack.size; i++) {
    if (!arbiter_Arbiter_is_minimized(&self->arbiter, stack.data[i])) continue;
    printf(" %" PRIu64, stack.data[i]);
    has_any = true;
  }
  puts(has_any ? "" : " none");
}

static void follow(Compositor *self, arbiter_Instructions instructions) {
  if (instructions.restack) {
    // This points into the arbiter, and is good until the next report.
    arbiter_U64Slice stack = arbiter_Arbiter_stack(&self->arbiter);
    printf("  restack:");
    for (size_t i = 0; i < stack.size; i++) printf(" %" PRIu64, stack.data[i]);
    printf("\n");
  }

  if (instructions.minimized_changed) print_minimized(self);

  if (instructions.focus.kind == arbiter_FocusChange_give) {
    self->keyboard = (arbiter_U64OrNone){.is_some = true, .value = instructions.focus.give};
    printf("  focus: %" PRIu64 "\n", self->keyboard.value);
  } else if (instructions.focus.kind == arbiter_FocusChange_clear) {
    self->keyboard.is_some = false;
    printf("  focus: nobody\n");
  }

  if (instructions.attention.is_some) {
    printf("  attention: %" PRIu64 "\n", instructions.attention.value);
  }
}

static void follow_unless_refused(Compositor *self, arbiter_InstructionsOrProblem answer) {
  static const char *const reasons[] = {
      [arbiter_Problem_unknown_window] = "no such window",
      [arbiter_Problem_unknown_owner] = "no such owner",
      [arbiter_Problem_hidden_window] = "it's on another workspace",
      [arbiter_Problem_already_open] = "it's already open",
  };

  if (answer.kind == arbiter_InstructionsOrProblem_ok) follow(self, answer.ok);
  else printf("  refused: %s\n", reasons[answer.failed]);
}

// A line of input, which is a word and up to three numbers.
typedef struct {
  const char *word;
  uint32_t numbers[3];
  int count;
} Event;

static bool parse(char *line, Event *event) {
  *event = (Event){.word = strtok(line, " \t")};
  for (const char *digits; (digits = strtok(NULL, " \t"));) {
    if (event->count == 3 || digits[strspn(digits, "0123456789")]) return false;
    unsigned long long number = strtoull(digits, NULL, 10);
    if (number > UINT32_MAX) return false;
    event->numbers[event->count++] = (uint32_t)number;
  }
  return event->word != NULL;
}

static bool is(const Event *event, const char *word, int fewest, int most) {
  return strcmp(event->word, word) == 0 && fewest <= event->count && event->count <= most;
}

static arbiter_LaunchOrNone launch_at(const Event *event, int index) {
  return (arbiter_LaunchOrNone){.is_some = index < event->count, .value = {event->numbers[index]}};
}

// Returns false if the event isn't one of those above.
static bool handle(Compositor *self, const Event *event, uint64_t time) {
  arbiter_Arbiter *arbiter = &self->arbiter;
  uint32_t first = event->numbers[0], second = event->numbers[1];

  if (is(event, "launch", 0, 0)) {
    printf("  launch: %" PRId64 "\n", arbiter_Arbiter_launch(arbiter, time).number);
  } else if (is(event, "type", 0, 0)) {
    arbiter_Arbiter_type_key(arbiter, time);
    if (self->keyboard.is_some) printf("  the key goes to %" PRIu64 "\n", self->keyboard.value);
    else printf("  the key goes nowhere\n");
  } else if (is(event, "outside", 0, 0)) {
    arbiter_Arbiter_act_outside(arbiter, time);
  } else if (is(event, "open", 2, 3)) {
    follow_unless_refused(self, arbiter_Arbiter_open_window(arbiter, first, second, launch_at(event, 2)));
  } else if (is(event, "dialog", 2, 3) || is(event, "modal", 2, 3)) {
    bool is_modal = is(event, "modal", 2, 3);
    follow_unless_refused(self, arbiter_Arbiter_open_dialog(arbiter, first, second, is_modal, launch_at(event, 2)));
  } else if (is(event, "activate", 1, 2)) {
    follow_unless_refused(self, arbiter_Arbiter_activate(arbiter, first, launch_at(event, 1)));
  } else if (is(event, "click", 1, 1)) {
    follow_unless_refused(self, arbiter_Arbiter_click(arbiter, first, time));
  } else if (is(event, "close", 1, 1)) {
    follow_unless_refused(self, arbiter_Arbiter_close(arbiter, first));
  } else if (is(event, "switch", 1, 1)) {
    follow(self, arbiter_Arbiter_switch_workspace(arbiter, first, time));
  } else if (is(event, "move", 2, 2)) {
    follow_unless_refused(self, arbiter_Arbiter_move_to_workspace(arbiter, first, second));
  } else if (is(event, "minimize", 1, 1)) {
    follow_unless_refused(self, arbiter_Arbiter_minimize(arbiter, first));
  } else if (is(event, "lower", 1, 1)) {
    follow_unless_refused(self, arbiter_Arbiter_lower(arbiter, first));
  } else if (is(event, "desktop", 0, 0)) {
    follow(self, arbiter_Arbiter_show_desktop(arbiter, time));
  } else {
    return false;
  }
  return true;
}

// Cuts off a line's ending. Returns false if a stray carriage return or a zero byte cuts off more.
static bool trim_ending(char *line, size_t size) {
  if (size > 0 && line[size - 1] == '\n') size--;
  if (size > 0 && line[size - 1] == '\r') size--;
  line[strcspn(line, "\r\n")] = '\0';
  return strlen(line) == size;
}

int main(void) {
  // These would end the program without a word, in place of a failed write.
  signal(SIGPIPE, SIG_IGN);
  signal(SIGXFSZ, SIG_IGN);

  Compositor compositor = {0};
  arbiter_Arbiter_new(0, &compositor.arbiter);

  char *line = NULL;
  size_t capacity = 0;
  ssize_t size;
  uint64_t time = 0;
  bool is_understood = true;
  while (is_understood && !ferror(stdout) && (size = getline(&line, &capacity, stdin)) >= 0) {
    if (ferror(stdin)) break;  // This is only a part of a line.

    time++;
    is_understood = trim_ending(line, (size_t)size);
    if (puts(line) == EOF || !is_understood) break;
    if (line[0] == '\0' || line[0] == '#') continue;

    Event event;
    is_understood = parse(line, &event) && handle(&compositor, &event, time);
  }

  int read_error = errno, status = 0;
  if (ferror(stdout) || fflush(stdout) == EOF) {
    perror("can't write the output");
    status = 1;
  } else if (!is_understood) {
    fprintf(stderr, "line %" PRIu64 " isn't an event\n", time);
    status = 2;
  } else if (!feof(stdin)) {  // ferror may miss a line that's too long for memory.
    fprintf(stderr, "can't read the input: %s\n", strerror(read_error));
    status = 1;
  }

  free(line);
  arbiter_drop_Arbiter(&compositor.arbiter);
  return status;
}

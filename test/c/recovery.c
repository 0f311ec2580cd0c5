// Tests README.md's recovery, in a compositor that keeps its own records and changes them only by
// its reports and the instructions. test/recovery.sh cuts readme_recovery.h out of README.md.
#include <stdio.h>
#include <stdlib.h>
#include <string.h>

#include "check.h"
#include "readme_recovery.h"

enum { MAX_WINDOWS = 40, MAX_LAUNCHES = 1000, SESSIONS = 1000, STEPS = 400 };

// The toy compositor's events. Those from OPEN on are answered with instructions.
typedef enum {
  LAUNCH, TYPE, OUTSIDE, OPEN, DIALOG, MODAL, ACTIVATE,
  CLICK, CLOSE, SWITCH, MOVE, MINIMIZE, DESKTOP, LOWER, KINDS
} Kind;

static const char *const words[KINDS] = {
    "launch", "type",  "outside", "open", "dialog",   "modal",   "activate",
    "click",  "close", "switch",  "move", "minimize", "desktop", "lower",
};

typedef struct {
  Kind kind;
  unsigned first, second;
  // Which of the session's launches it names, counting from 1, or 0 for none.
  unsigned token;
} Event;

// What makes a recovery necessary.
typedef enum { BAD_CLOCK, NO_MEMORY, FAULTS } Fault;

static Seat seat;
static Window windows[MAX_WINDOWS];
static arbiter_LaunchOrNone launches[1 + MAX_LAUNCHES];  // By token.
static unsigned tokens, old_tokens;  // The old ones are from before the latest recovery.
static uint64_t now;
static int failed_reports[KINDS], failed_recoveries;

static Window *find(uint64_t id) {
  size_t at = 0;
  while (at < seat.count && windows[at].id != id) at++;
  CHECK(at < seat.count);
  return &windows[at];
}

static uint64_t main_of(const Window *window) {
  while (window->owner.is_some) window = find(window->owner.value);
  return window->id;
}

static bool is(arbiter_U64OrNone window, uint64_t id) { return window.is_some && window.value == id; }

void restack(Seat *self) {
  arbiter_U64Slice stack = arbiter_Arbiter_stack(&self->arbiter);
  CHECK(stack.size == self->count);
  for (size_t i = 0; i < stack.size; i++) {
    Window *next = find(stack.data[i]), displaced = self->windows[i];
    self->windows[i] = *next;
    *next = displaced;
  }
}

static void follow(arbiter_Instructions instructions) {
  if (instructions.restack) restack(&seat);
  for (size_t i = 0; instructions.minimized_changed && i < seat.count; i++) {
    windows[i].is_minimized = arbiter_Arbiter_is_minimized(&seat.arbiter, windows[i].id);
  }

  if (instructions.focus.kind == arbiter_FocusChange_give) {
    seat.keyboard = (arbiter_U64OrNone){.is_some = true, .value = instructions.focus.give};
  } else if (instructions.focus.kind == arbiter_FocusChange_clear) {
    seat.keyboard.is_some = false;
  }
}

// Brings the compositor's records up to date with an event that the arbiter has accepted.
static void record(Event event) {
  if (event.kind == OPEN) {
    windows[seat.count++] = (Window){.id = event.first, .workspace = event.second};
  } else if (event.kind == DIALOG || event.kind == MODAL) {
    Window dialog = {.id = event.first, .owner = {true, event.second}, .is_modal = event.kind == MODAL};
    dialog.workspace = find(event.second)->workspace;
    windows[seat.count++] = dialog;
  } else if (event.kind == CLOSE) {
    Window *gap = find(event.first), closed = *gap;
    *gap = windows[--seat.count];
    for (Window *window = windows; window < windows + seat.count; window++) {
      if (!is(window->owner, closed.id)) continue;
      window->owner = closed.owner;
      window->is_modal = window->is_modal && closed.is_modal;
    }
  } else if (event.kind == MOVE) {
    for (Window *window = windows; window < windows + seat.count; window++) {
      if (main_of(window) == main_of(find(event.first))) window->workspace = event.second;
    }
  } else if (event.kind == SWITCH) {
    seat.workspace = event.first;
  }
}

static arbiter_TryStatus launch(uint64_t time) {
  arbiter_LaunchOrNone made = {.is_some = true};
  arbiter_TryStatus status = arbiter_try_Arbiter_launch(&seat.heap, &seat.arbiter, time, &made.value);
  CHECK(tokens < MAX_LAUNCHES);
  if (status == arbiter_RETURNED) launches[++tokens] = seat.last_launch = made;
  return status;
}

// Leaves `answer` as it is if the event has none.
static arbiter_TryStatus report(Event event, uint64_t time, arbiter_InstructionsOrProblem *answer) {
#define CALL(name, ...) arbiter_try_Arbiter_##name(&seat.heap, &seat.arbiter, __VA_ARGS__)
  arbiter_LaunchOrNone named = launches[event.token];
  switch (event.kind) {
    case LAUNCH: return launch(time);
    case TYPE: return CALL(type_key, time);
    case OUTSIDE: return CALL(act_outside, time);
    case OPEN: return CALL(open_window, event.first, event.second, named, answer);
    case DIALOG: return CALL(open_dialog, event.first, event.second, false, named, answer);
    case MODAL: return CALL(open_dialog, event.first, event.second, true, named, answer);
    case ACTIVATE: return CALL(activate, event.first, named, answer);
    case CLICK: return CALL(click, event.first, time, answer);
    case CLOSE: return CALL(close, event.first, answer);
    case SWITCH: return CALL(switch_workspace, event.first, time, &answer->ok);
    case MOVE: return CALL(move_to_workspace, event.first, event.second, answer);
    case MINIMIZE: return CALL(minimize, event.first, answer);
    case DESKTOP: return CALL(show_desktop, time, &answer->ok);
    case LOWER: return CALL(lower, event.first, answer);
    default: abort();
  }
#undef CALL
}

// Tells whether `window` is `id`, or one of its dialogs at any depth.
static bool owns(uint64_t id, const Window *window) {
  return window->id == id || (window->owner.is_some && owns(id, find(window->owner.value)));
}

// Tells whether `id` owns `window`, and each dialog on the way is modal.
static bool waits_for(uint64_t id, const Window *window) {
  return window->id == id ||
         (window->is_modal && window->owner.is_some && waits_for(id, find(window->owner.value)));
}

static void check_agreement(void) {
  arbiter_U64OrNone focus = arbiter_Arbiter_focus(&seat.arbiter);
  CHECK(focus.is_some ? is(seat.keyboard, focus.value) : !seat.keyboard.is_some);

  arbiter_U64Slice stack = arbiter_Arbiter_stack(&seat.arbiter);
  CHECK(stack.size == seat.count);
  for (size_t i = 0; i < seat.count; i++) {
    CHECK(stack.data[i] == windows[i].id);
    CHECK(arbiter_Arbiter_is_minimized(&seat.arbiter, windows[i].id) == windows[i].is_minimized);
    CHECK(arbiter_Arbiter_workspace_of(&seat.arbiter, windows[i].id).value == windows[i].workspace);
  }
}

// By the compositor's records alone, keys never go to a window that's hidden, covered or blocked.
static void check_typing_is_seen(void) {
  if (!seat.keyboard.is_some) return;

  const Window *focused = find(seat.keyboard.value);
  CHECK(focused->workspace == seat.workspace && !focused->is_minimized);
  for (const Window *above = focused + 1; above < windows + seat.count; above++) {
    CHECK(owns(focused->id, above) && !waits_for(focused->id, above));
  }
}

static bool have_one_owner(const Window *a, const Window *b) {
  return a->owner.is_some ? is(b->owner, a->owner.value) : !b->owner.is_some;
}

static void recover_and_check(void) {
  Window before[MAX_WINDOWS];
  memcpy(before, windows, sizeof before);
  while (!recover(&seat, ++now)) {
    CHECK(!seat.keyboard.is_some);
    failed_recoveries++;
  }

  old_tokens = tokens;
  check_agreement();
  CHECK(!seat.keyboard.is_some);
  for (const Window *was = before; was < before + seat.count; was++) {
    const Window *window = find(was->id);
    CHECK(window->workspace == was->workspace && window->is_minimized == was->is_minimized);
    for (const Window *lower = before; lower < was; lower++) {
      if (have_one_owner(lower, was)) CHECK(find(lower->id) < window);
    }
  }
}

// Reports an event, and follows the instructions. If memory runs out, it recovers and tries again.
static arbiter_Instructions handle(Event event) {
  const arbiter_Instructions nothing = {.focus.kind = arbiter_FocusChange_keep};
  arbiter_InstructionsOrProblem answer = {.kind = arbiter_InstructionsOrProblem_ok, .ok = nothing};
  arbiter_TryStatus status = report(event, ++now, &answer);
  if (status == arbiter_OUT_OF_MEMORY) {
    failed_reports[event.kind]++;
    recover_and_check();
    return handle(event);
  }

  CHECK(status == arbiter_RETURNED);
  if (answer.kind != arbiter_InstructionsOrProblem_ok) return nothing;
  record(event);
  follow(answer.ok);
  return answer.ok;
}

static void start(arbiter_Heap heap) {
  arbiter_free_heap(&seat.heap);
  seat = (Seat){.heap = heap, .windows = windows};
  tokens = old_tokens = 0;
  CHECK(arbiter_try_Arbiter_new(&seat.heap, seat.workspace, &seat.arbiter) == arbiter_RETURNED);
}

// Handles events in the toy compositor's words, with commas between, and returns the last answer.
static arbiter_Instructions run(const char *events) {
  SET_PLACE("\"%s\"", events);

  char word[10];
  Event event = {0};
  CHECK(sscanf(events, " %9[a-z] %u %u %u", word, &event.first, &event.second, &event.token) >= 1);
  while (strcmp(word, words[event.kind]) != 0) CHECK(++event.kind < KINDS);
  if (event.kind == ACTIVATE) event.token = event.second;

  arbiter_Instructions instructions = handle(event);
  const char *comma = strchr(events, ',');
  return comma ? run(comma + 1) : instructions;
}

static void recover_from(Fault fault) {
  if (fault == BAD_CLOCK) {
    CHECK(report((Event){.kind = TYPE}, UINT64_MAX, NULL) == arbiter_RETURNED);
  } else {
    // A client opens windows until the heap has to grow, and is gone before the recovery.
    arbiter_InstructionsOrProblem answer;
    arbiter_TryStatus status = arbiter_RETURNED;
    seat.heap.limit = 1;
    for (unsigned id = 1000; id < 2000 && status == arbiter_RETURNED; id++) {
      status = report((Event){.kind = OPEN, .first = id}, now, &answer);
    }
    CHECK(status == arbiter_OUT_OF_MEMORY);
    seat.heap.limit = 0;
  }

  CHECK(recover(&seat, ++now));
}

static bool stack_is(uint64_t bottom, uint64_t middle, uint64_t top) {
  return seat.count == 3 && windows[0].id == bottom && windows[1].id == middle && windows[2].id == top;
}

// Launch 1 is the slow one, from before the recovery. Launch 2 has just opened window 2.
static void launch_on_both_sides(Fault fault) {
  start((arbiter_Heap){0});
  run("open 1 0, click 1, launch");
  recover_from(fault);
  run("click 1, type, launch, open 2 0 2");
  CHECK(is(seat.keyboard, 2));
}

static void an_old_launch_is_over(Fault fault) {
  launch_on_both_sides(fault);
  CHECK(is(run("open 3 0 1").attention, 3));
  CHECK(is(seat.keyboard, 2) && stack_is(1, 3, 2));

  launch_on_both_sides(fault);
  arbiter_Instructions answer = run("activate 1 1");
  CHECK(is(answer.attention, 1) && !answer.restack && is(seat.keyboard, 2));
  CHECK(is(run("type, dialog 4 2 1").attention, 4));
  CHECK(is(seat.keyboard, 2) && stack_is(1, 2, 4));
}

static arbiter_U64OrNone keyboard_after(Fault fault, const char *event) {
  start((arbiter_Heap){0});
  run("launch, open 1 0 1");
  recover_from(fault);
  run("type");
  CHECK(!seat.keyboard.is_some);
  run(event);
  run("type");
  return seat.keyboard;
}

static void nobody_has_the_keyboard(Fault fault) {
  CHECK(!keyboard_after(fault, "minimize 1").is_some);
  CHECK(!keyboard_after(fault, "switch 1").is_some);
  CHECK(!keyboard_after(fault, "desktop").is_some);
  CHECK(!keyboard_after(fault, "modal 2 1").is_some);
  CHECK(!keyboard_after(fault, "open 2 0").is_some);
  CHECK(is(keyboard_after(fault, "click 1"), 1));
}

static void windows_stay_as_they_were(Fault fault) {
  start((arbiter_Heap){0});
  run("launch, open 1 0 1, open 2 1, modal 3 2, minimize 1");
  recover_from(fault);
  run("switch 0, type");
  CHECK(!seat.keyboard.is_some && find(1)->is_minimized && arbiter_Arbiter_is_minimized(&seat.arbiter, 1));
  run("switch 1");
  CHECK(is(seat.keyboard, 3));
  run("click 2");
  CHECK(is(seat.keyboard, 3));
}

static void dialogs_are_gathered(Fault fault) {
  start((arbiter_Heap){0});
  run("open 1 0, dialog 2 1, dialog 3 1, dialog 4 2, click 4, close 1");
  CHECK(stack_is(2, 3, 4));
  recover_from(fault);
  CHECK(stack_is(2, 4, 3));
}

static void show_desktop_forgets_what_it_hid(Fault fault) {
  start((arbiter_Heap){0});
  run("launch, open 1 0 1, launch, open 2 0 2, desktop");
  recover_from(fault);
  arbiter_Instructions answer = run("desktop");
  CHECK(answer.focus.kind == arbiter_FocusChange_keep && !answer.attention.is_some);
  CHECK(!answer.restack && !answer.minimized_changed);
  CHECK(find(1)->is_minimized && find(2)->is_minimized);
  check_agreement();

  run("click 1");
  CHECK(is(seat.keyboard, 1) && !find(1)->is_minimized && find(2)->is_minimized);
  CHECK(seat.count == 2 && windows[0].id == 2 && windows[1].id == 1);
}

static void turns_are_forgotten(Fault fault) {
  start((arbiter_Heap){0});
  run("launch, open 1 0 1, launch, open 2 0 2");
  recover_from(fault);
  run("switch 0");
  CHECK(is(seat.keyboard, 2));
  run("close 2");
  CHECK(!seat.keyboard.is_some && find(1)->workspace == seat.workspace && !find(1)->is_minimized);
  check_agreement();
}

static unsigned below(size_t limit) { return (unsigned)((size_t)random() % limit); }

static Event random_event(size_t ids) {
  // Extra openings keep closes from emptying the desktop.
  Event event = {.kind = below(4) == 0 ? OPEN + below(3) : below(KINDS)};
  unsigned workspace = below(4) == 0;
  event.first = event.kind == SWITCH ? workspace : below(ids);
  event.second = event.kind == DIALOG || event.kind == MODAL ? below(ids) : workspace;
  if (OPEN <= event.kind && event.kind <= ACTIVATE && below(4) > 0) {
    event.token = below(2) ? tokens : below(tokens + 1);
  }
  return event;
}

// A click shows whether the arbiter still knows which dialogs a window is waiting for.
static void check_click(uint64_t id) {
  for (size_t i = seat.count; i-- > 0;) {
    if (windows[i].workspace != seat.workspace || !waits_for(id, &windows[i])) continue;
    CHECK(is(seat.keyboard, windows[i].id));
    return;
  }
}

static void *allocate_or_fail(void *blocks, size_t size) {
  if (below(20) == 0) return NULL;
  ++*(int *)blocks;
  return malloc(size);
}

static void release(void *blocks, void *block) {
  --*(int *)blocks;
  free(block);
}

// The clock may go wrong at any step, and memory may run out in any call, even one of a recovery.
static void run_random_session(unsigned seed) {
  int blocks = 0;
  srandom(seed);
  start((arbiter_Heap){.allocate = allocate_or_fail, .release = release, .context = &blocks});

  size_t ids = 1 + below(MAX_WINDOWS);
  for (int step = 0; step < STEPS; step++) {
    SET_PLACE("step %d of session %u", step, seed);
    if (below(50) == 0) {
      report((Event){.kind = TYPE}, UINT64_MAX, NULL);
      recover_and_check();
      // That key may have caused a launch, which is only reported now.
      if (below(2) && launch(0) == arbiter_RETURNED) old_tokens = tokens;
    }

    Event event = random_event(ids);
    arbiter_FocusChange focus = handle(event).focus;
    if (0 < event.token && event.token <= old_tokens) CHECK(focus.kind != arbiter_FocusChange_give);
    if (event.kind == CLICK) check_click(event.first);
    check_agreement();
    check_typing_is_seen();
  }

  arbiter_free_heap(&seat.heap);
  CHECK(blocks == 0);
}

static void run_random_sessions(void) {
  for (unsigned seed = 1; seed <= SESSIONS; seed++) run_random_session(seed);

  // The sessions have to reach the failures that they're for.
  for (Kind kind = OPEN; kind < KINDS; kind++) CHECK(failed_reports[kind] > 0);
  CHECK(failed_recoveries > 0);
}

int main(void) {
  run_random_sessions();

  for (Fault fault = 0; fault < FAULTS; fault++) {
    an_old_launch_is_over(fault);
    nobody_has_the_keyboard(fault);
    windows_stay_as_they_were(fault);
    dialogs_are_gathered(fault);
    show_desktop_forgets_what_it_hid(fault);
    turns_are_forgotten(fault);
  }

  arbiter_free_heap(&seat.heap);
}

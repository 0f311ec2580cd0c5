// Runs the built library with far more windows than a desktop has, and with dialogs nested far
// deeper. It checks the answers, and prints how long the events took. Each part starts with an
// empty arbiter, and opens the windows that it needs.
#include <stdio.h>
#include <time.h>

#include "arbiter.h"
#include "check.h"
#include "readme_recovery.h"  // test/stress.sh cuts this out of README.md.

enum { WINDOWS = 5000, KEYS = 1000000 };

static arbiter_Arbiter arbiter;
static uint64_t now;
static clock_t began;

// Ids are like pointers, and use their high bits.
static uint64_t id(int number) { return UINT64_MAX - 64 * (uint64_t)number; }

static bool gives(arbiter_InstructionsOrProblem answer, int number) {
  return answer.kind == arbiter_InstructionsOrProblem_ok &&
         answer.ok.focus.kind == arbiter_FocusChange_give && answer.ok.focus.give == id(number);
}

static bool has_keyboard(int number) {
  arbiter_U64OrNone focus = arbiter_Arbiter_focus(&arbiter);
  return focus.is_some && focus.value == id(number);
}

static arbiter_LaunchOrNone launch(void) {
  return (arbiter_LaunchOrNone){.is_some = true, .value = arbiter_Arbiter_launch(&arbiter, ++now)};
}

static void start_timing(void) { began = clock(); }

// Prints the average time of `count` events, and starts timing the next ones.
static void print_timing(const char *what, int count) {
  printf("%-24s %9.3f us each\n", what, 1e6 * (double)(clock() - began) / CLOCKS_PER_SEC / count);
  start_timing();
}

static int count_minimized(void) {
  arbiter_U64Slice stack = arbiter_Arbiter_stack(&arbiter);
  int count = 0;
  for (size_t i = 0; i < stack.size; i++) count += arbiter_Arbiter_is_minimized(&arbiter, stack.data[i]);
  return count;
}

// Launches the windows from `count` - 1 down to 0, which ends up on top with the keyboard.
static void launch_windows(int count) {
  for (int i = count - 1; i >= 0; i--) CHECK(gives(arbiter_Arbiter_open_window(&arbiter, id(i), 0, launch()), i));
}

static void open_type_and_click(void) {
  start_timing();
  launch_windows(WINDOWS);
  print_timing("open a window", WINDOWS);

  for (int i = 0; i < KEYS; i++) arbiter_Arbiter_type_key(&arbiter, ++now);
  print_timing("type a key", KEYS);

  for (int i = 1; i < WINDOWS; i++) CHECK(gives(arbiter_Arbiter_click(&arbiter, id(i), ++now), i));
  print_timing("click a window", WINDOWS - 1);

  arbiter_U64Slice stack = arbiter_Arbiter_stack(&arbiter);
  CHECK(stack.size == WINDOWS);
  for (int i = 0; i < WINDOWS; i++) CHECK(stack.data[i] == id(i));
}

static void switch_workspaces(void) {
  launch_windows(WINDOWS);
  start_timing();
  for (int i = 0; i < 100; i++) {
    CHECK(arbiter_Arbiter_switch_workspace(&arbiter, 1, ++now).focus.kind == arbiter_FocusChange_clear);
    arbiter_FocusChange back = arbiter_Arbiter_switch_workspace(&arbiter, 0, ++now).focus;
    CHECK(back.kind == arbiter_FocusChange_give && back.give == id(0));
  }
  print_timing("switch workspaces", 200);
}

static void minimize_many_windows(void) {
  launch_windows(WINDOWS);
  start_timing();
  for (int i = 0; i < 100; i++) {
    arbiter_Instructions hidden = arbiter_Arbiter_show_desktop(&arbiter, ++now);
    CHECK(hidden.minimized_changed && !hidden.restack && hidden.focus.kind == arbiter_FocusChange_clear);
    if (i == 0) CHECK(count_minimized() == WINDOWS);
    arbiter_Instructions back = arbiter_Arbiter_show_desktop(&arbiter, ++now);
    CHECK(back.minimized_changed && !back.restack && has_keyboard(0));
  }
  print_timing("show the desktop", 200);
  CHECK(count_minimized() == 0);

  for (int i = 0; i < WINDOWS - 1; i++) CHECK(gives(arbiter_Arbiter_minimize(&arbiter, id(i)), i + 1));
  print_timing("minimize a window", WINDOWS - 1);
  CHECK(count_minimized() == WINDOWS - 1);

  for (int i = WINDOWS - 2; i >= 0; i--) CHECK(gives(arbiter_Arbiter_click(&arbiter, id(i), ++now), i));
  print_timing("restore a window", WINDOWS - 1);
  CHECK(count_minimized() == 0);
}

static void lower_many_windows(void) {
  launch_windows(WINDOWS);
  start_timing();
  for (int i = 0; i < WINDOWS; i++) CHECK(gives(arbiter_Arbiter_lower(&arbiter, id(i)), (i + 1) % WINDOWS));
  print_timing("lower a window", WINDOWS);

  // As many again are held back, just below the top one. Each lowering has to look past them all.
  for (int i = WINDOWS; i < 2 * WINDOWS; i++) arbiter_Arbiter_open_window(&arbiter, id(i), 0, (arbiter_LaunchOrNone){0});
  start_timing();
  for (int i = 0; i < 100; i++) CHECK(gives(arbiter_Arbiter_lower(&arbiter, id(i)), i + 1));
  print_timing("lower past as many late", 100);

  // Closing the late windows loses none of the others.
  for (int i = WINDOWS; i < 2 * WINDOWS; i++) arbiter_Arbiter_close(&arbiter, id(i));
  for (int i = WINDOWS - 1; i >= 0; i--) CHECK(gives(arbiter_Arbiter_click(&arbiter, id(i), ++now), i));
}

static void close_many_windows(void) {
  launch_windows(WINDOWS);
  start_timing();
  for (int i = 0; i < WINDOWS - 1; i++) CHECK(gives(arbiter_Arbiter_close(&arbiter, id(i)), i + 1));
  print_timing("close a window", WINDOWS - 1);
}

// Each dialog blocks the one before, beginning with a main window.
static void deep_dialogs(void) {
  const int main_window = 0, innermost = WINDOWS, neighbor = WINDOWS + 1;
  launch_windows(1);
  start_timing();
  for (int i = main_window + 1; i <= innermost; i++) {
    CHECK(gives(arbiter_Arbiter_open_dialog(&arbiter, id(i), id(i - 1), true, launch()), i));
  }
  print_timing("open a nested dialog", WINDOWS);

  for (int i = 0; i < 100; i++) {
    arbiter_InstructionsOrProblem away = arbiter_Arbiter_move_to_workspace(&arbiter, id(main_window), 1);
    CHECK(away.kind == arbiter_InstructionsOrProblem_ok && away.ok.focus.kind == arbiter_FocusChange_clear);
    CHECK(gives(arbiter_Arbiter_move_to_workspace(&arbiter, id(innermost), 0), innermost));
  }
  print_timing("move the whole family", 200);

  for (int i = 0; i < 100; i++) {
    arbiter_Arbiter_minimize(&arbiter, id(innermost));
    CHECK(arbiter_Arbiter_is_minimized(&arbiter, id(main_window)));
    CHECK(gives(arbiter_Arbiter_click(&arbiter, id(main_window), ++now), innermost));
  }
  print_timing("minimize or restore it", 200);
  CHECK(count_minimized() == 0);

  CHECK(gives(arbiter_Arbiter_open_window(&arbiter, id(neighbor), 0, launch()), neighbor));
  for (int i = 0; i < 100; i++) {
    CHECK(gives(arbiter_Arbiter_lower(&arbiter, id(neighbor)), innermost));
    CHECK(gives(arbiter_Arbiter_lower(&arbiter, id(i % 2 ? innermost : main_window)), neighbor));
    CHECK(arbiter_Arbiter_stack(&arbiter).data[0] == id(main_window));
  }
  print_timing("lower it or its neighbor", 200);
  CHECK(gives(arbiter_Arbiter_close(&arbiter, id(neighbor)), innermost));

  for (int i = innermost; i > main_window; i--) CHECK(gives(arbiter_Arbiter_close(&arbiter, id(i)), i - 1));
  print_timing("close a nested dialog", WINDOWS);
  CHECK(arbiter_Arbiter_stack(&arbiter).size == 1);
}

// The user is in one dialog of a main window, and its late ones line up below that.
static void late_dialogs(void) {
  const int main_window = 0, in_use = WINDOWS + 1;
  launch_windows(1);
  arbiter_LaunchOrNone named = launch();
  CHECK(gives(arbiter_Arbiter_open_dialog(&arbiter, id(in_use), id(main_window), true, named), in_use));
  arbiter_Arbiter_type_key(&arbiter, ++now);
  start_timing();
  for (int i = main_window + 1; i < in_use; i++) {
    arbiter_Arbiter_open_dialog(&arbiter, id(i), id(main_window), true, named);
    CHECK(has_keyboard(in_use));
  }
  print_timing("open a late dialog", WINDOWS);

  arbiter_U64Slice stack = arbiter_Arbiter_stack(&arbiter);
  CHECK(stack.size == WINDOWS + 2);
  for (int i = main_window; i <= in_use; i++) CHECK(stack.data[i - main_window] == id(i));

  for (int i = main_window + 1; i <= in_use; i++) arbiter_Arbiter_close(&arbiter, id(i));
  CHECK(has_keyboard(main_window) && arbiter_Arbiter_stack(&arbiter).size == 1);
}

// A workspace's number uses its high bits too. The late window is hidden until the user goes there.
static void far_workspace(void) {
  const int main_window = 0, late = 1;
  launch_windows(1);
  arbiter_InstructionsOrProblem answer = arbiter_Arbiter_open_window(&arbiter, id(late), UINT32_MAX, launch());
  CHECK(answer.kind == arbiter_InstructionsOrProblem_ok && answer.ok.focus.kind == arbiter_FocusChange_keep);
  CHECK(answer.ok.attention.is_some && answer.ok.attention.value == id(late));
  CHECK(has_keyboard(main_window));

  arbiter_U32OrNone workspace = arbiter_Arbiter_workspace_of(&arbiter, id(late));
  CHECK(workspace.is_some && workspace.value == UINT32_MAX);
  arbiter_Arbiter_switch_workspace(&arbiter, UINT32_MAX, ++now);
  CHECK(has_keyboard(late));

  arbiter_Arbiter_close(&arbiter, id(late));
  CHECK(!arbiter_Arbiter_focus(&arbiter).is_some && !arbiter_Arbiter_workspace_of(&arbiter, id(late)).is_some);
  CHECK(arbiter_Arbiter_stack(&arbiter).size == 1);
}

// The recovery below has no dialogs to gather.
void restack(Seat *seat) {
  arbiter_U64Slice stack = arbiter_Arbiter_stack(&seat->arbiter);
  CHECK(stack.size == seat->count);
  for (size_t i = 0; i < stack.size; i++) CHECK(stack.data[i] == seat->windows[i].id);
}

// The lower half of the windows are minimized, and the rest are one nest of modal dialogs.
static void recover_many_windows(void) {
  static Window windows[WINDOWS];
  const int main_window = WINDOWS / 2;
  for (int i = 0; i < WINDOWS; i++) {
    bool is_dialog = i > main_window;
    windows[i] = (Window){id(i), {is_dialog, id(i - 1)}, .is_modal = is_dialog, .is_minimized = i < main_window};
  }

  Seat seat = {.windows = windows, .count = WINDOWS};
  start_timing();
  CHECK(recover(&seat, ++now));
  print_timing("recover a window", WINDOWS);

  for (int i = 0; i < WINDOWS; i++) CHECK(arbiter_Arbiter_is_minimized(&seat.arbiter, id(i)) == (i < main_window));
  arbiter_InstructionsOrProblem answer;
  CHECK(arbiter_try_Arbiter_click(&seat.heap, &seat.arbiter, id(main_window), ++now, &answer) == arbiter_RETURNED);
  CHECK(gives(answer, WINDOWS - 1));
  arbiter_free_heap(&seat.heap);
}

static void run_part(const char *name, void (*part)(void)) {
  SET_PLACE("%s", name);
  arbiter_Arbiter_new(0, &arbiter);
  now = 0;
  part();
  arbiter_drop_Arbiter(&arbiter);
}

int main(void) {
  run_part("opening", open_type_and_click);
  run_part("switching", switch_workspaces);
  run_part("minimizing", minimize_many_windows);
  run_part("lowering", lower_many_windows);
  run_part("closing", close_many_windows);
  run_part("deep dialogs", deep_dialogs);
  run_part("late dialogs", late_dialogs);
  run_part("a far workspace", far_workspace);
  run_part("recovering", recover_many_windows);
  CHECK(fflush(stdout) == 0 && !ferror(stdout));
}

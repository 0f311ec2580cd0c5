# Window Focus Arbiter
This is a library for C compositors that decides which window gets the keyboard and how windows stack. It keeps dialogs with their owners, and stops a slow application from stealing what you're typing. The compositor keeps the display, the input and the clock. It reports events, and gets back instructions about focus, stacking, minimizing and attention.

## Try it
These commands build the library and a toy compositor, and give that a short session.
```sh
stet build arbiter.stet --lib c -o out
cc -O2 -iquote out hosts/c/compositor.c out/libarbiter.a -pthread -o out/compositor
out/compositor <<'END'
# The user launches a browser, which opens as window 1.
launch
open 1 0 1
# They launch a slow application, and start typing a password before it opens.
launch
type
open 2 0 2
type
END
```

The toy compositor repeats each line, and indents what a real one would then do. Stacks are listed from the bottom up. So the slow window 2 opens behind the browser and asks for attention, and the typing stays where it was.
```text
# The user launches a browser, which opens as window 1.
launch
  launch: 1
open 1 0 1
  restack: 1
  focus: 1
# They launch a slow application, and start typing a password before it opens.
launch
  launch: 2
type
  the key goes to 1
open 2 0 2
  restack: 2 1
  attention: 2
type
  the key goes to 1
```

Run `out/compositor` by itself to type your own events, one on each line. It starts on workspace 0, and hosts/c/session.txt has a longer session.

| Event | What happened |
|-|-|
| `launch` | The user asked for an application. The answer is a number to use as LAUNCH. |
| `type` | The user pressed a key. |
| `outside` | The user clicked or typed outside every window, as on a panel. |
| `click ID` | The user clicked a window. |
| `open ID WORKSPACE [LAUNCH]` | A main window appeared. |
| `dialog ID OWNER [LAUNCH]` | A dialog appeared. |
| `modal ID OWNER [LAUNCH]` | A dialog appeared that blocks its owner. |
| `activate ID [LAUNCH]` | An open window asked for the keyboard. |
| `close ID` | A window closed. |
| `switch WORKSPACE` | The user went to a workspace. |
| `move ID WORKSPACE` | A window moved to a workspace. |
| `minimize ID` | A window was minimized. |
| `desktop` | The user pressed Show Desktop. |
| `lower ID` | A window was sent to the back. |

It exits with 0 at the end of its input, with 2 at a line that isn't an event, and with 1 if a read or a write fails. It explains either failure in one line on standard error.

For a library to ship, use `stet release` in place of `stet build`. That also proves the claims and runs the tests, which takes a few minutes.

## What's proved
These promises are proved for every sequence of reports. A *family* is a main window with its dialogs, at any depth.

1. **A new window takes the keyboard only if the user hasn't acted elsewhere since launching it.** A dialog that names no launch can take it only in the family where the user is working.
2. **At most one window has the keyboard.** That window is visible, and is never blocked by its own dialog.
3. **A dialog is always above its owner,** and on the same workspace.
4. **Unrelated windows keep their order.** Only the family that ends up with the keyboard, or the windows that are lowered, can pass the others.

It's also proved that the instructions report every change to the keyboard, the stack and what's minimized. [The rules in detail](#the-rules-in-detail) has the rest.

The proofs stop at the library's calls. They don't show that the compositor reports every action, gives a launch only to the application that it started, or follows the instructions.

## What's only tested
- The C interface, the toy compositor and this page's examples are only tested. The scripts in test/ build and run them.
- It's only tested that a [recovery](#recover) keeps the windows as they were, and leaves the compositor in step with the arbiter. test/c/recovery.c runs this page's `recover` in random sessions, where the clock goes wrong and memory runs out, even during a recovery.
- Each step of Alt-Escape is proved, but it's only tested that repeating it goes round all the applications in use. The round stops, and nobody has the keyboard, at an application that's waiting for a held-back dialog.
- Minimizing and moving away are proved to follow the same rule of inheriting, but only a test compares the two directly.

Examples and random sessions against a plain model (tests/model.tests) check the proved rules too. The sessions have up to 24 windows, with any ids and workspace numbers.

## Call it
Here is the slow application's story in C. Save it as out/example.c, and compile it with `cc -iquote out out/example.c out/libarbiter.a -pthread -o out/example`. It prints nothing if its asserts hold.
```c
#include <assert.h>
#include "arbiter.h"

int main(void) {
  enum { WORKSPACE = 0, BROWSER = 1, SLOW_APP = 2 };
  arbiter_Arbiter seat;
  arbiter_Arbiter_new(WORKSPACE, &seat);

  // The user launches a browser at time 100, and waits for it.
  arbiter_LaunchOrNone launch = {.is_some = true, .value = arbiter_Arbiter_launch(&seat, 100)};
  arbiter_InstructionsOrProblem answer = arbiter_Arbiter_open_window(&seat, BROWSER, WORKSPACE, launch);
  assert(answer.kind == arbiter_InstructionsOrProblem_ok);
  assert(answer.ok.focus.kind == arbiter_FocusChange_give && answer.ok.focus.give == BROWSER);

  // They launch something slow, and type a password before it opens.
  launch.value = arbiter_Arbiter_launch(&seat, 200);
  arbiter_Arbiter_type_key(&seat, 300);
  answer = arbiter_Arbiter_open_window(&seat, SLOW_APP, WORKSPACE, launch);
  assert(answer.kind == arbiter_InstructionsOrProblem_ok);
  assert(answer.ok.focus.kind == arbiter_FocusChange_keep);
  assert(answer.ok.attention.is_some && answer.ok.attention.value == SLOW_APP);

  arbiter_drop_Arbiter(&seat);
}
```

You choose the window ids (64 bits) and workspace numbers (32 bits). Each name below begins with `arbiter_Arbiter_`, and out/arbiter.h documents it.

| Call | When |
|-|-|
| `launch(time)` | The user asks for an application, a window or a link. Keep what it returns for the window that results. |
| `type_key(time)` | A key is pressed, and goes to the focused window. |
| `act_outside(time)` | A click or a key goes to no window, as on a panel or in the launcher. |
| `click(id, time)` | The user clicks a window, or picks it in a task bar, which restores it if it's minimized. |
| `open_window(id, workspace, launch)` | A main window appears. |
| `open_dialog(id, owner, is_modal, launch)` | A dialog appears. A modal one blocks its owner. |
| `activate(id, launch)` | An open window asks for the keyboard. |
| `close(id)` | A window goes away. |
| `switch_workspace(workspace, time)` | The user goes to a workspace. |
| `move_to_workspace(id, workspace)` | A window moves, and its family with it. |
| `minimize(id)` | A window is minimized, and its family with it. |
| `show_desktop(time)` | The user presses Show Desktop, to hide this workspace's windows or to get them back. |
| `lower(id)` | A window is sent to the back with its dialogs, as by a middle click on its title bar, or by Alt-Escape for the focused one. A dialog stops just above its owner, unless it takes the keyboard along, and then its whole family goes. |

Those from `click` on return instructions, which own no memory:
- **`focus`** says to keep the keyboard where it is, give it to a window, or clear it.
- **`restack`** says to read `stack()` again. That lists all workspaces' windows from the bottom up, and is good until the next report. `workspace_of(id)` says which to show. A move or a switch can change that with no `restack`, so read it again after each.
- **`minimized_changed`** says to ask `is_minimized(id)` again, for each window in the stack. A minimized window stays in the stack and on its workspace, but isn't *visible*, so don't show it.
- **`attention`** names a window that was held back. Mark it until it's focused or closed.

The compositor has to do its part:
- Take times from one monotonic clock that doesn't wrap, and never from a client. Report presses and not releases, and report the click or the key before the launch that it causes, with the same time. Use a fine clock, since a key in that same tick counts as the cause if it's reported before the launch.
- Keep that clock sound, because the arbiter never forgets the greatest time that it's been given. After one time far in the future, every launch with an earlier time is over from the start, so its windows, dialogs and activations only ask for attention. Keys, clicks, switches and Show Desktop still work, since they count in the order that they're reported. To get launches working again, [recover](#recover).
- If the user minimized a window, report that click or key before `minimize`, which isn't an action by itself. Otherwise a launch that's still the latest could bring the window straight back.
- `lower` isn't an action either. Report the middle click or Alt-Escape first by `act_outside`, since `click` would raise the window and give it the keyboard.
- A launch is a guessable number. Give clients a random token that you map to it, and make one for a client only if that client received the input. Likewise, check that a client may name a dialog's owner.
- Make a launch for the key that submits a password, such as Enter, and give it to the application that received that key. Report the key first, with the same time. Typing has ended the prompt's own launch, so if it closes and opens again, it has to name this one. Otherwise it opens behind the previous application, which gets the second try. Keys typed before the retry opens still go to the previous application. The first of them also ends the launch, so the retry then only asks for attention.
- Use an arbiter on one thread at a time. Running out of memory aborts the process, unless you use the header's `arbiter_TRY`. Even then the arbiter is lost, so [recover](#recover).

A key costs a few nanoseconds. Other events take time in proportion to the number of windows, which averaged about 0.5 ms or less with 5,000 of them.

## Recover
After a bad time or running out of memory, replace the arbiter. A lost one can't be asked anything, so keep these yourself, and update them only once a report has returned:
- The last launch that `launch` returned, from any arbiter, and the visible workspace.
- The stack, with each window's workspace, owner and modality, and whether it's minimized. A move takes a whole family. When a window closes, its dialogs pass to its owner, and stay modal only if it was modal too. If it had no owner, they become main windows.

Then take these steps, with no other report between them. If memory runs out in one, start again.
1. Take the keyboard from whichever window has it. No instruction will tell you to.
2. Free the old arbiter's heap, and start a fresh one. If you use no heap, call `arbiter_drop_Arbiter` instead, but never on an arbiter that's lost.
3. Make an arbiter by `new_after(workspace, last_launch, now)`, with the time from a sound clock. Don't use `new`, which would give out the old launches' numbers again.
4. Report each window from the bottom up, by `open_window` or `open_dialog`, with no launch. Ignore the instructions, and keep your attention marks as they were.
5. Report `minimize` for each main window that was minimized, and ignore those instructions too.
6. Read `stack()`, and restack to match.

Afterward:
- Leave your tokens mapped to their old launches, which are over for good, and go on reporting those. Don't report none in their place, since a dialog or an activation that names no launch can take the keyboard in the family where the user is working.
- If you've yet to report a launch for a click or a key from before the recovery, give it the time 0, so that it's over too. `now` has to be later than that.
- If a report ran out of memory, make it again, and follow its instructions. Never repeat a bad time.

Here are the steps in C. The `arbiter_try_` calls are `arbiter_TRY` as functions, and need out/arbiter_try.c.
```c
#include "arbiter.h"

typedef struct {
  uint64_t id;
  arbiter_U64OrNone owner;
  uint32_t workspace;
  bool is_modal, is_minimized;
} Window;

typedef struct {
  arbiter_Heap heap;  // Every call that makes or changes the arbiter uses this.
  arbiter_Arbiter arbiter;
  arbiter_U64OrNone keyboard;  // Where keys go.
  arbiter_LaunchOrNone last_launch;  // What `launch` returned last, from any arbiter.
  uint32_t workspace;
  Window *windows;  // From the bottom up.
  size_t count;
} Seat;

// Yours, as for the instruction: puts `windows` in the order of `stack()`.
void restack(Seat *seat);

// Returns false if memory runs out. Then call it again, before any report.
bool recover(Seat *seat, uint64_t now) {
  arbiter_Heap *heap = &seat->heap;
  arbiter_Arbiter *arbiter = &seat->arbiter;
  const arbiter_LaunchOrNone no_launch = {0};
  arbiter_InstructionsOrProblem ignored;

  seat->keyboard.is_some = false;

  arbiter_free_heap(heap);
  *heap = (arbiter_Heap){.allocate = heap->allocate, .release = heap->release,
                         .context = heap->context, .limit = heap->limit};

  arbiter_TryStatus status =
      arbiter_try_Arbiter_new_after(heap, seat->workspace, seat->last_launch, now, arbiter);

  for (size_t i = 0; i < seat->count && status == arbiter_RETURNED; i++) {
    Window w = seat->windows[i];
    status = w.owner.is_some
        ? arbiter_try_Arbiter_open_dialog(heap, arbiter, w.id, w.owner.value, w.is_modal, no_launch, &ignored)
        : arbiter_try_Arbiter_open_window(heap, arbiter, w.id, w.workspace, no_launch, &ignored);
  }

  for (size_t i = 0; i < seat->count && status == arbiter_RETURNED; i++) {
    Window w = seat->windows[i];
    if (w.is_minimized && !w.owner.is_some) status = arbiter_try_Arbiter_minimize(heap, arbiter, w.id, &ignored);
  }

  if (status == arbiter_RETURNED) restack(seat);
  return status == arbiter_RETURNED;
}
```

Windows keep their owners and workspaces, and stay minimized if they were. These are lost:
- **The keyboard.** Nobody has it until a click, a switch, Show Desktop or a new launch gives it out.
- **Every launch,** even the one that the user was waiting for. Its windows only ask for attention.
- **Which windows have had the keyboard, and their turns.** Each counts as held back until it gets the keyboard again. So it doesn't inherit, Alt-Escape passes over it, and a switch picks the top window until one there has been used.
- **What Show Desktop hid.** Those windows stay minimized, and it won't restore them.
- **Some of the stack's order.** Main windows keep their order, and so do each owner's dialogs. But each window's dialogs are gathered just above it, so they can change places with a window that stood among them.

## The rules in detail
These are all proved too, for every sequence of reports to one arbiter.

An *action* is a key, a click, a launch, a workspace switch or Show Desktop, and the *latest launch* is one that's still the user's latest action. A window that's refused the keyboard as it opens is *held back* until it first gets it. The user is *working in* a family if their latest action was in it or brought the keyboard there, and the keyboard hasn't left it since. Windows' *turns* are the order in which they last had the keyboard.

Who may take the keyboard:
- **Focus.** At most one window has the keyboard. It's open, on the visible workspace, not minimized, and has no modal dialog.
- **No stolen typing.** A new window, a new dialog or an activation that names a launch gets the keyboard exactly when it's on the visible workspace and that launch is the user's latest action. Any later action ends a launch for good.
- **Launches from before a recovery.** However many recoveries there are, such a launch never gets the keyboard for a window, a dialog or an activation, and never restores a minimized window. That takes a compositor that gives `new_after` its last launch.
- **Requests that name no launch.** Such a main window never gets the keyboard as it opens. Such a dialog or activation gets it exactly when the user is working in its family, unless the next rule stops it. So an application's own dialog can still interrupt typing in that application.
- **Held back until picked.** Only a click, a workspace switch, Show Desktop or the latest launch gives the keyboard to a held-back window, and only that launch gives it to a dialog as it opens on one. A window doesn't count as held back while one of its own dialogs has the keyboard.
- **Attention.** A new window that's held back asks for attention, and the keyboard stays put. But if it's a modal dialog of the focused window, nobody has the keyboard. An activation that doesn't get the keyboard changes nothing, and asks for attention for the window that would have got it, unless that has it already. Nothing else asks for attention.
- **Blocked windows.** When a click or an activation would give the keyboard to a blocked window, the highest dialog that it's waiting for gets it.
- **Only where the user chose.** A key, a click, a switch or Show Desktop chooses the family that it's in or arrives at, and a launch chooses the families that name it. Dialogs that open on a chosen window are chosen too, and each action replaces the choice. No other window ever gets the keyboard, except to have it back when a window closes, moves, or is minimized or lowered.

Where the keyboard goes next:
- **Inheriting.** When the focused window closes, the keyboard is offered to its owner. If it has no owner, or if it's moved away or minimized, the keyboard is offered to the visible window that had it last. A blocked window passes the offer to the dialog that it's waiting for.
- **No stealing afterward.** A window inherits exactly when it's offered the keyboard and has had it before. Otherwise nobody has it. The one exception is that a closing dialog's owner needn't have had it, if the user was working in that family.
- **While nobody has the keyboard,** it's offered again to the visible window that had it last, when a window of that family closes or is minimized. If that window itself goes, the next in turn gets the offer. Closing or minimizing another family's window leaves the keyboard with nobody.
- **A move offers a free keyboard** only if the visible window that had it last is in the moved family, just before or just after the move. The offer goes to whichever window that is afterward. So a window that has had the keyboard can take it as it moves into view on an empty workspace.
- **Switching.** A workspace switch gives the keyboard to the visible window there that had it last, or else to the top visible one, or to the dialog that this is waiting for. No open window's turn is ever forgotten.

Minimizing and lowering:
- **Minimizing.** `minimize` takes the whole family and no other window, and doesn't end a launch. A window and its dialogs are always minimized together. A move leaves them so, and so does the close of their owner. A main window never opens minimized. A dialog does exactly when it's held back and its owner is minimized.
- **Restoring.** A minimized window comes back only by Show Desktop, by a click in its family, or by an activation or a new dialog there that names the latest launch. On the visible workspace, such a click or launch always restores the whole family, and no other window.
- **Show Desktop.** It's always an action. If any window is visible, it minimizes just those, nobody has the keyboard, and the stack stays as it is. Otherwise it restores just the windows on this workspace that it minimized, with any dialogs that they've opened since, and the keyboard goes as at a switch. It doesn't restore a family that `minimize` has named since.
- **Lowering.** A main window goes to the very bottom, and a dialog to just above its owner. Its own dialogs go along, in their order. If none of these has the keyboard, nothing else changes. Lowering never ends a launch, or changes a workspace or what's minimized, and the lowered windows keep their turns.
- **Lowering with the keyboard.** If one of those windows has the keyboard, their whole family goes to the bottom, unless no other family is visible, and then nothing changes at all. The next family is that of the highest other visible window that has had the keyboard. The keyboard is offered to the window there that had it last. If there's none, or it can't inherit, nobody has the keyboard.

Where the windows are:
- **Dialogs.** Each is above its owner, and on the same workspace. It keeps that owner until that closes, and then passes to the owner's owner, if there is one. Unrelated windows never become one family. The stack has each open window once, and nothing else.
- **Workspaces.** A main window is on the workspace that it was opened on, until its family is moved. A move takes that family and no other window, and only a switch changes which workspace is visible.
- **Raising.** A window that gets the keyboard comes to the front with its family, and for as long as it has the keyboard, only its own dialogs are above it. A main window that's held back goes just below the main window in use, or on top if nobody has the keyboard.
- **No buried dialogs.** A new dialog is in front of all its owner's older dialogs, at any depth, except one that has the keyboard and that one's own. If it's held back, it goes just above the highest of the rest, or just above its owner if there are none, and no other window moves. This holds only as it opens. An older dialog that gets the keyboard back is raised past it, as after a close, a switch, a move, minimizing, lowering or Show Desktop. The late one keeps its attention mark.
- **Order.** Apart from what's lowered, windows outside the family that ends up with the keyboard always keep their order. Inside that family, the focused window and its dialogs may pass the rest, and that's all. Nothing is reordered at all, unless the keyboard moves or there's a click, an activation, a switch or a lowering.

What the compositor is told:
- **Instructions.** `focus`, `restack` and `minimized_changed` report every change to the keyboard, the stack and the set of minimized windows, and nothing else. A refused report gets the right reason and changes nothing, except that a refused click still counts as an action.
- **No panics,** except at three checks that are made at run time: two that an open window is in the stack, and one that there have been fewer than 2^63 launches. Running out of memory isn't covered.

NOTES.md has a few smaller rules.

## Where things are
| Place | What's there |
|-|-|
| arbiter.stet | The state and the calls, with their claims. `stet doc arbiter.stet --code` prints the calls without those. |
| arbiter/ | The steps that the calls share, the terms that the claims use, and a lemma. |
| core/ | The windows, their stack, and the user's latest action. |
| proved.stet | Claims about several calls in a row. |
| hosts/c/ | The toy compositor, which is the example of a caller. |
| tests/ | The scenarios for each rule, by subject, and the model. |
| test/ | The scripts that test the C side, with their sessions and their programs in C. |

To check a change, run `stet prove --thorough` and then `stet test --thorough --scripts`. The generated header lists some claims as not proved, and after a plain build it lists them all so. `stet prove --list-claims -v` gives the real verdicts.

# Window Focus Arbiter
A library for C compositors that decides which window gets the keyboard and how windows stack. It keeps dialogs with their owners, and stops a slow application from stealing what you're typing. The compositor keeps the display, the input and the clock. It reports events, and gets back instructions about focus, stacking, minimizing and attention.

## Try it
    stet release arbiter.stet --lib c -o out
    cc -O2 -iquote out hosts/c/compositor.c out/libarbiter.a -pthread -o out/compositor
    grep -v '^ ' hosts/c/session.txt | out/compositor

That's a toy compositor, which reads one event from each line. Run it with no pipe to type your own. It exits with 0 at the end of its input, and with 2 at a line that isn't an event. If a read or a write fails, it says so in one line on standard error, and exits with 1.

## Call it
Save this as out/example.c, and compile it in the same way.
```c
#include <assert.h>
#include "arbiter.h"

int main(void) {
  enum { WORKSPACE = 0, BROWSER = 1, SLOW_APP = 2 };
  arbiter_Arbiter seat;
  arbiter_Arbiter_new(WORKSPACE, &seat);

  // The user launches a browser at time 100, and waits for it.
  arbiter_LaunchOrNone launch = {.is_some = true, .value = arbiter_Arbiter_launch(&seat, 100)};
  arbiter_InstructionsOrProblem answer = arbiter_Arbiter_open_window(&seat, BROWSER, WORKSPACE, launch);
  assert(answer.kind == arbiter_InstructionsOrProblem_ok);
  assert(answer.ok.focus.kind == arbiter_FocusChange_give && answer.ok.focus.give == BROWSER);

  // They launch something slow, and type a password before it opens.
  launch.value = arbiter_Arbiter_launch(&seat, 200);
  arbiter_Arbiter_type_key(&seat, 300);
  answer = arbiter_Arbiter_open_window(&seat, SLOW_APP, WORKSPACE, launch);
  assert(answer.kind == arbiter_InstructionsOrProblem_ok);
  assert(answer.ok.focus.kind == arbiter_FocusChange_keep);
  assert(answer.ok.attention.is_some && answer.ok.attention.value == SLOW_APP);

  arbiter_drop_Arbiter(&seat);
}
```

A *family* is a main window with its dialogs, at any depth. You choose the window ids (64 bits) and workspace numbers (32 bits). Each name below begins with `arbiter_Arbiter_`, and out/arbiter.h documents it.

| Call | When |
|-|-|
| `launch(time)` | The user asks for an application, a window or a link. Keep what it returns for the window that results. |
| `type_key(time)` | A key is pressed, and goes to the focused window. |
| `act_outside(time)` | A click or a key goes to no window, as on a panel or in the launcher. |
| `click(id, time)` | The user clicks a window, or picks it in a task bar, which restores it if it's minimized. |
| `open_window(id, workspace, launch)` | A main window appears. |
| `open_dialog(id, owner, is_modal, launch)` | A dialog appears. A modal one blocks its owner. |
| `activate(id, launch)` | An open window asks for the keyboard. |
| `close(id)` | A window goes away. |
| `switch_workspace(workspace, time)` | The user goes to a workspace. |
| `move_to_workspace(id, workspace)` | A window moves, and its family with it. |
| `minimize(id)` | A window is minimized, and its family with it. |
| `show_desktop(time)` | The user presses Show Desktop, to hide this workspace's windows or to get them back. |
| `lower(id)` | A window is sent to the back with its dialogs, as by a middle click on its title bar, or by Alt-Escape for the focused one. A dialog stops just above its owner, unless it takes the keyboard along, and then its whole family goes. |

Those from `click` on return instructions, which own no memory:
- **`focus`** says to keep the keyboard where it is, give it to a window, or clear it.
- **`restack`** says to read `stack()` again. That lists all workspaces' windows from the bottom up, and is good until the next report. `workspace_of(id)` says which to show. A move or a switch can change that with no `restack`, so read it again after each.
- **`minimized_changed`** says to ask `is_minimized(id)` again, for each window in the stack. A minimized window stays in the stack and on its workspace, but isn't *visible*, so don't show it.
- **`attention`** names a window that was held back. Mark it until it's focused or closed.

The compositor has to do its part:
- Take times from one monotonic clock that doesn't wrap, and never from a client. Report presses and not releases, and report the click or the key before the launch that it causes, with the same time. Use a fine clock, since a key in that same tick counts as the cause if it's reported before the launch.
- Keep that clock sound, because the arbiter never forgets the greatest time that it's been given. After one time far in the future, every launch with an earlier time is over from the start, so its windows, dialogs and activations only ask for attention. Keys, clicks, switches and Show Desktop still work, since they count in the order that they're reported. To recover, make a new arbiter and report the windows again.
- If the user minimized a window, report that click or key before `minimize`, which isn't an action by itself. Otherwise a launch that's still the latest could bring the window straight back.
- `lower` isn't an action either. Report the middle click or Alt-Escape first by `act_outside`, since `click` would raise the window and give it the keyboard.
- A launch is a guessable number. Give clients a random token that you map to it, and make one for a client only if that client received the input. Likewise, check that a client may name a dialog's owner.
- Use an arbiter on one thread at a time. Running out of memory aborts the process, unless you use the header's `arbiter_TRY`. Even then the arbiter is lost, so make a new one and report the windows again.

A key costs a few nanoseconds. Other events take time in proportion to the number of windows, which averaged about 0.5 ms or less with 5,000 of them.

## What's proved
These hold for every sequence of reports.
- **No stolen typing.** A new main window gets the keyboard exactly when it opens on the visible workspace with the launch that's the user's latest action. Otherwise the keyboard stays put, and the window goes below the focused one and asks for attention. A dialog or an activation that names a launch has to pass the same test. Any later action ends a launch for good.
- **Requests that name no launch.** Such a dialog or activation passes exactly when the user's latest action was in its family or brought the keyboard there, and the keyboard hasn't left that family since, unless the next rule stops it. So an application's own dialog can still interrupt typing in that application.
- **Held back until picked.** A window that was refused the keyboard as it opened stays *held back* until it first gets it, except while one of its own dialogs has it. Only a click, a workspace switch, Show Desktop or the latest launch gives the keyboard to such a window, and only that launch gives it to a dialog that opens on one.
- **Only where the user chose.** A key, a click, a switch or Show Desktop chooses the family that it's in or arrives at, and a launch chooses the families that name it. Dialogs that open on a chosen window are chosen too, and each action replaces the choice. No other window ever gets the keyboard, except to have it back when a window closes, moves, or is minimized or lowered. proved.stet works the choice out from the reports, and only asks the arbiter for the focus, the families and the latest launch.
- **No stealing afterward.** When a window closes, moves, or is minimized or lowered, the keyboard goes only to one that has had it before, or else from a closing dialog that the user was working in to its owner.
- **Inheriting.** When the focused window closes, the keyboard is offered to its owner. If it has none, or if it's moved away or minimized, it's offered to the visible window that had it last. That window takes it, or the dialog that it's waiting for does, exactly when it has had the keyboard before, or it's the owner and the user was working in its family. While nobody has the keyboard, it's offered again only when a window closes, moves or is minimized in the family that had it last, of those that are visible before or after.
- **Switching.** A workspace switch gives the keyboard to the visible window there that had it last, or else to the top visible one, or to the dialog that this is waiting for. No open window's turn is ever forgotten.
- **Minimizing.** `minimize` takes the whole family and no other window, and doesn't end a launch. A window and its dialogs are always minimized together. A move leaves them so, and so does the close of their owner. A main window never opens minimized. A dialog does exactly when it's held back and its owner is minimized.
- **Restoring.** A minimized window comes back only by Show Desktop, or by a click or the latest launch in its own family. On the visible workspace those two always restore the whole family, and no other window.
- **Show Desktop.** It's always an action. If any window is visible, it minimizes just those, nobody has the keyboard, and the stack stays as it is. Otherwise it restores just the windows on this workspace that it minimized, and the keyboard goes as at a switch. That leaves out a family that `minimize` has named since, and takes in a dialog that has opened minimized with one of them.
- **Lowering.** A window and its dialogs keep their order, and go to the very bottom, or just above its owner if it's a dialog. If none of them has the keyboard, nothing else changes. If one has, and no other family is visible, nothing changes at all. Otherwise the whole family goes to the bottom, and the highest other visible window that has had the keyboard picks the next family. The keyboard is offered to the window there that had it last, and is inherited as above, or else nobody has it. Lowering doesn't end a launch, or change a workspace, what's minimized, or the turn of any window but the heir.
- **Focus.** At most one window has the keyboard. It's open, on the visible workspace, not minimized, and has no modal dialog.
- **Blocked windows.** A click on one, or an activation that passes, gives the keyboard to the highest dialog that it's waiting for.
- **Attention.** An activation that doesn't pass changes nothing. It names the window that would have got the keyboard, unless that has it already. Only that, or a new window or dialog that's held back, ever asks for attention.
- **Dialogs.** Each is above its owner, and on the same workspace. It keeps that owner until that closes, and then passes to the owner's owner, if there is one. Unrelated windows never become one family. The stack has each open window once, and nothing else.
- **Workspaces.** A main window is on the workspace that it was opened on, until its family is moved. A move takes that family and no other window, and only a switch changes which workspace is visible.
- **Raising.** A window that gets the keyboard comes to the front with its family, and for as long as it has the keyboard, only its own dialogs are above it. A main window that's held back goes just below the main window in use, or on top if nobody has the keyboard.
- **No buried dialogs.** A new dialog is in front of all its owner's older dialogs, at any depth, except one that has the keyboard and that one's own. If it's held back, it goes just above the highest of the rest, or just above its owner if there are none, and no other window moves. This holds only as it opens: a close or a switch returns to the dialog that had the keyboard last and raises it, even past a late one, which keeps its attention mark.
- **Order.** Lowering never reorders unrelated windows, except to bring forward the family that gets the keyboard. The rest of this rule is about the other events. None changes the relative order of windows outside the family that then has the keyboard. Inside it, the focused window and its dialogs may pass the rest, and that's all. Nothing is reordered at all, unless the keyboard moves or there's a click, an activation or a switch.
- **Instructions.** `focus`, `restack` and `minimized_changed` report every change to the keyboard, the stack and the set of minimized windows, and nothing else. A refused report gets the right reason and changes nothing, except that a refused click still counts as an action.
- **No panics,** except at three checks that are made at run time: two that an open window is in the stack, and one that there have been fewer than 2^63 launches. Running out of memory isn't covered.

The generated header lists the `every pub method` claims as not proved. `stet prove --list-claims -v` shows that they are, for each method.

The proofs stop at the library's calls. They don't show that the compositor reports every action, gives a launch only to the application that it started, or follows the instructions.

## What's only tested
The C interface, its callers and the example above, which test/hosts.sh builds and runs.

Examples and random sessions against a plain model (tests/model.tests) check the proved rules too. The sessions have up to 24 windows, with any ids and workspace numbers. Minimizing and moving away are proved to follow the same rule of inheriting, but only the model compares the two directly. Each step of Alt-Escape is proved, but that repeating it goes round all the applications in use is only tested.

NOTES.md has the rules that must always hold, and the smaller ones.

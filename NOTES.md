# Notes

## Open questions
None.

## Rules that must always hold
1. A new window takes my keyboard only if I haven't acted elsewhere since launching it.
2. At most one window has the keyboard, and it's one that I can see.
3. My typing never goes to a window that's blocked by its own dialog.
4. A dialog is always above its owner, and on the same workspace.
5. Bringing one window forward never reshuffles the unrelated ones.
6. A compositor that follows the instructions agrees with the arbiter about focus and stacking.
7. My typing never goes to a window that's covered, except by its own dialogs.
8. A window stays on the workspace where it opened, until its family is moved.
9. A dialog that's just opened is in front of all its owner's older dialogs, except the one that I'm typing in and that one's own dialogs.
10. A late dialog never takes my typing, and never covers the window that I'm typing in unless it belongs to that window.
11. A minimized window never has my keyboard, and comes back only by my click, my latest launch or Show Desktop.
12. A window and its dialogs are minimized together, and come back together.
13. A compositor that follows the instructions agrees with the arbiter about which windows are minimized.
14. Lowering a window never gives my keyboard to one that hasn't had it before.
15. Lowering a window never reshuffles the unrelated ones, except to bring forward the family that gets the keyboard.
16. A launch from before a recovery never takes my keyboard.
17. A compositor that follows README.md agrees with the arbiter about the keyboard, the stack and what's minimized, across a recovery too.
18. The toy compositor carries out a whole line or none of it.

## Other rules
- A window that names no launch and isn't a dialog never takes the keyboard as it opens, even on an empty desktop.
- A launch doesn't expire, and can open any number of windows until the user's next action. Any action that's reported after it ends it, even typing in a window that it opened, or launching something else.
- A launch that's reported late is over from the start if any action has a later time, and then it doesn't count as an action or end another launch. An action with the same time is taken to be its cause if it's reported first, and ends it otherwise.
- Keys, clicks, switches and Show Desktop count in the order that they're reported, whatever their times. A sound clock is the compositor's duty.
- A dialog needs no launch in the family where the user is working, since that isn't "elsewhere". A family that only inherits the keyboard, or gets it back, has to wait for the user's next action. A dialog that does name a launch is judged by that alone.
- A held-back dialog waits until it's picked or launched again, even where that costs a click. So a shortcut that names no launch can't focus a palette that has never had the keyboard, and dismissing a modal dialog doesn't focus a held-back one behind it. But a palette isn't held back while one of its own dialogs has the keyboard.
- A late modal dialog on the focused window leaves nobody with the keyboard, and asks for attention. That includes an error box that names no launch, just after the user has launched something.
- A window that gets the keyboard is raised with its family, which keeps its order, except that the window and its own dialogs go to the front.
- A main window that's held back goes just below the family in use, or on top if nobody has the keyboard.
- A dialog that's held back, on any workspace, goes just above the highest of its owner and that owner's dialogs, at any depth. The focused window and its dialogs are left out, unless the new dialog is one of them.
- A modal dialog blocks only its own owner. Whatever would focus a blocked window focuses the highest dialog that it's waiting for, and a request for attention names that dialog too. If that dialog closes, its mark doesn't pass to its owner.
- The arbiter never switches workspaces. A window on another workspace can only ask for attention, even in a launched activation. A click on it is refused, so a task bar reports the switch first.
- A workspace switch focuses the visible window there that had the keyboard last, or else the top visible one. So it may focus a late arrival, if that blocks the window last used there, or if no visible window there has had the keyboard.
- When the focused window closes, the keyboard goes to its owner. If it has none, or if the focused window is moved away or minimized, it goes to the visible window that had it last. If the window that would get it has never had it, nobody does, unless it's the owner of a dialog that the user was working in.
- While nobody has the keyboard, it's offered again to the visible window that had it last, when a window of that family closes or is minimized. If that window itself goes, the next in turn gets the offer.
- A move offers a free keyboard only if the visible window that had it last is in the moved family, just before or just after the move. The offer goes to whichever window that is afterward.
- A close, a switch, a move, minimizing, lowering or Show Desktop returns to the dialog that had the keyboard last, even past a late one, which keeps its attention mark.
- A closed window's dialogs pass to its owner, and block that only if both were modal. A closed main window's dialogs become main windows.
- A dialog's owner and modality are fixed when it opens.
- Minimizing takes a window's whole family, on any workspace, and isn't a user's action. An unknown window is refused. A visible family hands the keyboard on exactly as if it had moved to another workspace, even if it minimizes itself while the user is typing in it.
- A minimized window isn't visible, but keeps its workspace, its place in the stack and its turn for the keyboard. A move leaves it minimized, and so does the close of its main window. A new main window never opens minimized.
- On the visible workspace, a family is restored by a click on any of its windows, or by an activation or a new dialog that names the latest launch. The keyboard and the raising then go as for a visible family. Any other activation only asks for attention. Any other new dialog opens minimized, is held back and placed as usual, and asks for attention.
- Show Desktop is always a user's action, and affects only the visible workspace. If any window is visible, it minimizes them all, leaves the stack alone, and nobody has the keyboard. Otherwise it restores every family there that Show Desktop minimized, whenever and wherever that was, and the keyboard goes as at a switch, so perhaps to a late dialog. With none to restore, nothing else happens.
- Show Desktop doesn't restore a family that was minimized by its own report, even one that came while Show Desktop had it hidden. Restoring a family forgets how it was minimized. A dialog that opens minimized, or outlives its main window, comes back whenever its owner would have.
- Lowering sends a main window, on any workspace, to the very bottom of the stack, with its dialogs just above it in their present order. They all keep their workspace and their turn for the keyboard, and stay minimized if they were. It isn't a user's action, and never asks for attention. An unknown window is refused.
- Lowering a dialog takes it and its own dialogs only as far as just above its owner, which is often where it is already. No other window moves, and the keyboard stays. But if it or one of its own dialogs has the keyboard, its main window is lowered in its place, so that Alt-Escape doesn't stick there.
- Lowering leaves the keyboard where it is, even with nobody, unless a lowered window has it. Then nothing changes at all if no other window is visible. Otherwise the highest other visible window that has had the keyboard picks the family, and the keyboard is offered to the window there that had it last, which inherits it as after minimizing. If there's no such window, or it can't inherit, nobody has the keyboard, and lowering more windows doesn't give it out.
- A lowered window keeps its turn, so it comes back to the front if it inherits the keyboard, as when the next window closes.
- A window has had the keyboard only if it had it itself. One whose dialog had it and has closed may still be held back, so Alt-Escape passes over it, and it keeps its attention mark.
- The instructions' flag is set exactly when the set of minimized windows has changed, including by one opening or closing. The toy compositor then lists those of all workspaces from the bottom up, after any restack line and before any focus line.
- In the toy compositor, a line ends at a line feed or the end of the input, and one carriage return just before that is ignored. With any other carriage return, or any zero byte, it isn't an event, even as a comment.
- In the toy compositor, a closed pipe is a failed write. Lost output gives 1 even if a line wasn't an event, and a line that a failed read cuts short isn't carried out.

# Notes

## Open questions
- **What is "elsewhere"?** Any action that's reported after a launch ends it, even typing in a window that the same launch opened. Otherwise a browser's second window could take a password from its first. An application that wants another window focused needs a new launch.
- **What launched a dialog that names no launch?** It's taken to follow from the user's latest action if that action was in its own family (a main window and its dialogs), or brought the keyboard there, and the keyboard hasn't left that family since. So it can interrupt typing in that family, even a password, and nowhere else. A family that only inherits the keyboard, or gets it back, has to wait for the user's next action. A dialog that does name a launch is judged by that alone.
- **How long is a dialog late?** One that was held back stays so until the user picks it or a new launch names it, even in the family that they're working in. So a shortcut that names no launch can't focus a palette that has never had the keyboard, and when the user dismisses one modal dialog, a held-back one behind it needs a click. The alternative is to trust the whole family, and let such a dialog take a password.
- **What if a late modal dialog blocks the window that has the keyboard?** The owner can't keep it, and the dialog hasn't earned it. So nobody has it until the user chooses, and the dialog asks for attention. That includes an error box that names no launch, from the window where the user has just launched something.
- **Should a launched activation bring the user to a hidden window?** It only gets attention, so a link doesn't show a browser that's on another workspace, and the compositor can't tell that from a late request. The alternative is an instruction to switch.
- **Should a workspace switch focus a late arrival?** It does if that blocks the window last used there, or if no window there has had the keyboard, since the user went there. The alternative is that nobody has it until they click.
- **Which of two modal dialogs answers for their owner?** The higher one. If both were held back that's the older, though a toolkit may only listen to the newer.
- **What about times that are out of order?** A key that's reported after a later panel click counts as the latest, so the focused family's dialog can take the keyboard. And one time far in the future leaves every later launch with only attention, for as long as the arbiter lives. The alternatives are to judge keys by their times, and to let the compositor reset the clock.

## Rules that must always hold
1. A new window takes my keyboard only if I haven't acted elsewhere since launching it.
2. At most one window has the keyboard, and it's one that I can see.
3. My typing never goes to a window that's blocked by its own dialog.
4. A dialog is always above its owner, and on the same workspace.
5. Bringing one window forward never reshuffles the unrelated ones.
6. A compositor that follows the instructions agrees with the arbiter about focus and stacking.
7. My typing never goes to a window that's covered, except by its own dialogs.
8. A window stays on the workspace where it opened, until its family is moved.

## Other rules
- A window that names no launch and isn't a dialog never takes the keyboard as it opens, even on an empty desktop.
- A launch doesn't expire, and can open any number of windows until the user's next action. Launching something else is such an action.
- A launch that's reported late is over from the start if any action has a later time. An action with the same time is taken to be its cause if it's reported first, and ends it otherwise.
- Any other action is the user's latest as soon as it's reported, whatever its time.
- After a report with a time far in the future, clicks work as usual.
- A window that gets the keyboard is raised with its family, which keeps its order, except that the window and its own dialogs go to the front.
- A main window that's held back goes just below the family in use, or on top if nobody has the keyboard. A dialog that's held back goes just above its owner.
- A modal dialog blocks only its own owner. Whatever would focus a blocked window focuses the highest dialog that it's waiting for, and a request for attention names that dialog too.
- The arbiter never switches workspaces. A hidden window can only ask for attention, and a click on it is refused, so a task bar reports the switch first.
- A workspace switch focuses the window there that had the keyboard last, or else the top one.
- When the focused window closes, the keyboard goes to its owner. If it has none, or if the focused window is moved away, it goes to the visible window that had it last. If the window that would get it has never had it, nobody does, unless it's the owner of a dialog that the user was working in.
- While nobody has the keyboard, it's offered again to the visible window that had it last, but only when a window of that family closes or moves. If that window itself goes, the next in turn gets the offer.
- A closed window's dialogs pass to its owner, and block that only if both were modal. A closed main window's dialogs become main windows.
- A dialog's owner and modality are fixed when it opens. There's no minimizing as such: move the window to a workspace that's never shown.

# Notes

## Open questions
None.

## Rules that must always hold
1. A new window takes my keyboard only if I haven't acted elsewhere since launching it. A late dialog never takes it, and nor does a launch from before a recovery.
2. At most one window has my keyboard. I can see it, so it isn't minimized or on another workspace. Nothing covers it but its own dialogs, and none of those blocks it.
3. A dialog is always above its owner and on the same workspace, and they're minimized and restored together.
4. Raising or lowering a window never reshuffles the unrelated ones, except to bring forward the family that gets the keyboard.
5. A compositor that follows README.md and the instructions agrees with the arbiter about the keyboard, the stack and what's minimized, across a recovery too.
6. A window stays on the workspace where it opened, until its family is moved.
7. A dialog that's just opened is in front of all its owner's older dialogs, except the one that I'm typing in and that one's own. A late one never covers the window that I'm typing in, unless it belongs to that window.
8. A minimized window comes back only by my click, my latest launch or Show Desktop.
9. Lowering a window never gives my keyboard to one that hasn't had it before.
10. The toy compositor carries out a whole line or none of it.

## Other rules
- A launch doesn't expire, and can open any number of windows until the user's next action. Even typing in a window that it opened ends it.
- A launch that's reported late is over from the start if any action has a later time, and then it doesn't count as an action or end another launch. An action that's reported after a launch ends it, even with the same time.
- A report is refused if its window or its owner isn't open, or if it opens an id that is. So is a click on a window on another workspace, and a task bar has to report the switch first.
- A dialog's owner and modality are fixed when it opens, until that owner closes. A modal one blocks only its own owner, so a window waits for a deeper dialog only if each on the way is modal.
- When a dialog closes, its attention mark doesn't pass to its owner.
- A window has had the keyboard only if it had it itself. One whose dialog had it and has closed may still be held back, so Alt-Escape passes over it, and it keeps its attention mark.
- A window can be minimized or lowered on any workspace. One that minimizes itself hands the keyboard on even while the user is typing in it.
- Show Desktop restores a family on the workspace where it now is, whenever and wherever it hid it. Restoring a family forgets how it was minimized. A dialog that outlives its main window comes back whenever that would have.
- In the toy compositor, a line ends at a line feed or the end of the input, and one carriage return just before that is ignored. With any other carriage return, or any zero byte, it isn't an event, even as a comment.
- When the minimized windows change, even by one opening or closing, the toy compositor lists those of all workspaces from the bottom up, after any restack line and before any focus line.
- In the toy compositor, a closed pipe is a failed write. Lost output gives 1 even if a line wasn't an event, and a line that a failed read cuts short isn't carried out.

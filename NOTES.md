# Notes

## Open questions
- **What is "elsewhere"?** Any action that's reported after a launch ends it, even typing in a window that the same launch opened. Otherwise a browser's second window could take a password from its first. An application that wants another window focused needs a new launch.
- **What launched a dialog that names no launch?** It's taken to follow from the user's latest action if that action was in its own family (a main window and its dialogs), or brought the keyboard there. So it can interrupt typing in that family, and nowhere else. A dialog that does name a launch is judged by that alone.
- **What if a late modal dialog blocks the window that has the keyboard?** The owner can't keep it, and the dialog hasn't earned it. So nobody has it until the user chooses, and the dialog asks for attention.

## Rules that must always hold
1. A new window takes my keyboard only if I haven't acted elsewhere since launching it.
2. At most one window has the keyboard, and it's one that I can see.
3. My typing never goes to a window that's blocked by its own dialog.
4. A dialog is always above its owner, and on the same workspace.
5. Bringing one window forward never reshuffles the unrelated ones.
6. A compositor that follows the instructions agrees with the arbiter about focus and stacking.

# Reviews

## 2027-01-08, at 609eb46
I found two small bugs, and no wrong answer from any one arbiter. Sessions below are for the toy compositor, with a comma for a new line.

### What I tried
- 3,000 random sessions of 300 reports through the C interface, against a separate model written from NOTES.md and the code. They had up to 40 windows, extreme ids and workspaces, tied and backward times, and made-up launches. Every answer agreed, and the sanitizers on the caller found no leak.
- Repeated Alt-Escape after 1,335 of those. It went round every application in use, or stopped with nobody having the keyboard (29 times).
- 5,000 and 20,000 windows, as separate applications and as deep, wide and branching families. Times grew linearly, to about 2 ms an event. Memory stayed flat over 3 million windows.
- An arbiter passed between threads, four arbiters at once, running out of memory under `arbiter_TRY`, README.md's "Try it", and odd text for the toy compositor.

### Bugs
1. **After README.md's recovery, a launch that's over can take the keyboard.** After a far-future time or running out of memory, it says to "make a new arbiter and report the windows again".
   - Input, from C. On the first arbiter: `open_window(1, 0, none)`, `click(1, 10)`, `slow = launch(20)`, `type_key(UINT64_MAX)`. On the new one: `open_window(1, 0, none)`, `click(1, 30)`, `type_key(40)`, `open_window(2, 0, launch(50))`, `open_window(3, 0, slow)`.
   - Right answer: 2 keeps the keyboard and 3 asks for attention, since the user has clicked and typed since launching 3 (SPEC.md, and rule 1).
   - It gave the keyboard to 3. This is rare, since the old launch has to have the same number as the new arbiter's latest.
2. **The toy compositor silently drops the rest of a line after a carriage return or a zero byte, and carries out the start.**
   - Input: `printf 'launch\ropen 1 0 1\rtype\r'`. Or `printf 'open 1 0\nopen 12 0\nclose 1\0\0'`, which is a session whose `close 12` was damaged.
   - Right answer: exit 2 at that line, which isn't an event (README.md). For the first, running all three events would do too.
   - It ran only `launch` for the first, and closed window 1 for the second. Both exited 0 without a word.

### For the owner to decide
These all follow the tickets or NOTES.md, but could hurt a user. What lowering a dialog should do is still open, in NOTES.md.
- **Alt-Escape can leave the keyboard dead until a click.** After `launch, open 1 0 1, launch, open 2 0 2, launch, open 3 0 3, modal 4 2, lower 3`, nobody has it, as in the ticket's case 6. Then `lower 2` leaves 1 on top, but keys still go nowhere, even after `close 4`. So the round never reaches 1.
- **A lowered window can come back by itself.** After `launch, open 1 0 1, dialog 3 1, click 1, open 2 0, outside, lower 1`, nobody has the keyboard. When the application closes its palette (`close 3`), 1 is raised over 2 and gets the typing.
- **More events bury a late question than the two that you settled,** which were a close and a switch. After `launch, open 1 0 1, modal 2 1, launch, open 3 0 2, modal 4 1`, each of `lower 3`, `minimize 3` and `move 3 1` raises the older dialog 2 over 4. Show Desktop's restoring does the same.
- **An application that minimizes itself sends the rest of a password to another.** In `launch, open 1 0 1, launch, open 2 0 2, type, minimize 2, type`, the second key goes to 1.
- **Show Desktop twice gives the keyboard to a late dialog,** as a switch does: `launch, open 1 0 1, type, modal 2 1 1, desktop, desktop`.

The limits that you've already accepted are as described: an application's own dialog can take typing, a late modal dialog leaves keys going nowhere, and one far-future time ends every later launch.

### What's called proved
README.md called it proved that a free keyboard is offered again only for the family that had it last. For a move, the claims also let it go to the moved family, if that has had it before. In a scratch copy where moving any visible window offered it the free keyboard, all 253 claims were still proved, and only one test of the model failed. The program itself is right.

## 2027-01-08, a second review, at a70293c
I found one more small bug in README.md's recovery, and again no wrong answer from any one arbiter. The code hasn't changed, so the two bugs above are still open. As the issue asked, I didn't go through what's called proved.

### What I tried
- Every reachable desktop of up to four windows on two workspaces, with each report from each, through C: 391,404 states and 15.8 million steps. Times always rose, and a request named the latest launch, one that was over, or none. A caller that followed the instructions checked NOTES.md's 15 rules, and none was broken.
- From each of those states, doing things twice and undoing them. A repeated click, activation, move, minimize or switch changed nothing more. Switching back, Show Desktop twice, and minimizing then clicking each gave the keyboard back. Minimizing and moving away always agreed.
- Everyday sequences: a password retry, a progress dialog that finishes in the background, carrying a window to another workspace, and recovery while a window has the keyboard.
- Embedding it as strict C99, as C++, statically, with hardening flags and in a loaded plugin. Also a fork, a handle moved in memory, a 32 KB stack with 3,000 nested dialogs, and a host's allocator that fails at each of its calls in turn. All worked.
- 5,000 ids spaced to collide in a hash table, in eight ways: under 0.2 ms for a click or a close. With all but three closed again, an event took under a microsecond.
- The toy compositor with CRLF lines, a session given twice, and piped into itself.

### Bugs
1. **After README.md's recovery, typing can go to a window that's minimized, on another workspace, blocked or covered.** It says only to "make a new arbiter and report the windows again", and nothing about the keyboard.
   - Input, from C. On the first arbiter: `open_window(1, 0, launch(1))`, which gives 1 the keyboard, and `type_key(UINT64_MAX)`. On the new one: `open_window(1, 0, none)`, `type_key(2)`, `minimize(1)`.
   - Right answer: a compositor that follows README.md and every instruction has taken the keyboard from 1 by then (rules 2, 6 and 11).
   - Both answers said `keep`, so that compositor goes on sending keys to the minimized window. In place of `minimize`, a switch to workspace 1, Show Desktop and a modal dialog on 1 each said `keep` too, and a late main window went on top of 1. It's rare, since it needs a recovery, and it ends at the first click on a window.

### For the owner to decide
These follow the tickets or look deliberate, but could hurt a user.
- **A retyped password can go to another application.** In `launch, open 1 0 1, launch, open 2 0 2, type, close 2, open 3 0 2, type`, 2 is a password prompt that closes after a wrong try, and 3 is its retry. The retry opens behind 1, and the second try is typed into 1. A compositor can avoid it by making a launch for the Enter key, but README.md doesn't suggest that.
- **Alt-Escape can bounce between two applications, past a third that the user has clicked and typed in.** After `launch, open 1 0 1, launch, open 2 0 2, open 3 0, modal 4 3, click 3, type, click 1, close 4`, repeating `lower 1, lower 2` never reaches 3. Only its dialog had the keyboard, so it still counts as held back, and keeps its attention mark.
- **A window that moves into view can take a free keyboard.** In `launch, open 1 0 1, switch 1, launch, open 2 1 2, desktop, move 1 1, type`, the key goes to 1, though 2 had the keyboard last. The code means this, but README.md reads as the opposite: that moving another family's window leaves the keyboard with nobody.
- **A lowered window comes back when the next one closes.** After `launch, open 1 0 1, launch, open 2 0 2, launch, open 3 0 3, lower 3, close 2`, 3 jumps from the bottom over 1 and gets the typing, since it kept its turn.
- **A request for attention can vanish unseen.** In `launch, open 1 0 1, modal 2 1, launch, open 3 0 2, activate 1, close 2`, the mark goes on the progress dialog 2. That then closes by itself, and nothing marks 1.
- **A held-back palette can take typing with no launch,** from its own dialog: `launch, open 1 0 1, type, dialog 2 1 1, launch, dialog 3 2 2, type, activate 2`. README.md gives this exception, but NOTES.md says without it that a shortcut can't focus a palette that has never had the keyboard.

# With hosts/c/session.txt, this makes each report through C, and prints each kind of answer.
# A scenario about one of the arbiter's rules belongs in tests/.

# An answer with no instructions prints nothing, and a refusal prints its reason.
desktop
switch 0
minimize 9
  refused: no such window
lower 9
  refused: no such window

# The workspace, the owner, the modality and the launch all reach the arbiter.
launch
  launch: 1
open 1 0 1
  restack: 1
  focus: 1
launch
  launch: 2
open 2 0 2
  restack: 1 2
  focus: 2
open 3 1
  restack: 1 3 2
  attention: 3
move 3 1
activate 1 1
  attention: 1
dialog 4 1
  restack: 1 4 3 2
  attention: 4
type
  the key goes to 2
modal 5 2 2
  restack: 1 4 3 2 5
  focus: nobody
  attention: 5
click 1
  restack: 3 2 5 1 4
  focus: 1

# Lowering may restack, give the keyboard or clear it.
lower 2
  restack: 2 5 3 1 4
lower 2
click 4
  focus: 4
lower 1
  restack: 1 4 2 5 3
  focus: nobody
click 2
  restack: 1 4 3 2 5
  focus: 5
lower 5
  restack: 2 5 3 1 4
  focus: 4

# The minimized windows of all workspaces are listed from the bottom up, after the stack.
minimize 3
  minimized: 3
minimize 3
minimize 1
  restack: 3 1 4 2 5
  minimized: 3 1 4
  focus: 5
dialog 6 1
  restack: 3 1 4 6 2 5
  minimized: 3 1 4 6
  attention: 6
modal 7 1
  restack: 3 1 4 6 7 2 5
  minimized: 3 1 4 6 7
  attention: 7
close 3
  restack: 1 4 6 7 2 5
  minimized: 1 4 6 7
minimize 2
  minimized: 1 4 6 7 2 5
  focus: nobody

# The list comes before the keyboard, and says when it's empty.
launch
  launch: 3
dialog 8 5 3
  restack: 1 4 6 7 2 5 8
  minimized: 1 4 6 7
  focus: 8
click 1
  restack: 2 5 8 1 4 6 7
  minimized: none
  focus: 7
minimize 1
  restack: 1 4 6 7 2 5 8
  minimized: 1 4 6 7
  focus: 8
launch
  launch: 4
activate 1 4
  restack: 2 5 8 1 4 6 7
  minimized: none
  focus: 7
modal 9 8
  restack: 2 5 8 9 1 4 6 7
  attention: 9
minimize 1
  minimized: 1 4 6 7
  focus: nobody
activate 1 4
  minimized: none
  focus: 7

# Show Desktop's answers are printed in the same way.
desktop
  minimized: 2 5 8 9 1 4 6 7
  focus: nobody
open 3 0
  restack: 2 5 8 9 1 4 6 7 3
  attention: 3
desktop
  minimized: 2 5 8 9 1 4 6 7 3
minimize 3
desktop
  restack: 2 5 8 9 3 1 4 6 7
  minimized: 3
  focus: 7
desktop
  minimized: 2 5 8 9 3 1 4 6 7
  focus: nobody
desktop
  minimized: 3
  focus: 7
desktop
  minimized: 2 5 8 9 3 1 4 6 7
  focus: nobody
move 2 1
switch 1
desktop
  restack: 3 1 4 6 7 2 5 8 9
  minimized: 3 1 4 6 7
  focus: 9
close 3
  restack: 1 4 6 7 2 5 8 9
  minimized: 1 4 6 7
switch 0
  focus: nobody
desktop
  restack: 2 5 8 9 1 4 6 7
  minimized: none
  focus: 7

# A close may leave nobody with the keyboard.
switch 2
  focus: nobody
launch
  launch: 5
open 3 2 5
  restack: 2 5 8 9 1 4 6 7 3
  focus: 3
close 3
  restack: 2 5 8 9 1 4 6 7
  focus: nobody

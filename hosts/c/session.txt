# The user opens a browser (1), and starts a slow application (2).
launch
  launch: 1
open 1 0 1
  restack: 1
  focus: 1
launch
  launch: 2

# It arrives while they're typing a password, so it stays behind.
type
  the key goes to 1
open 2 0 2
  restack: 2 1
  attention: 2
type
  the key goes to 1

# The browser opens a modal dialog (3), which takes the clicks on its owner.
modal 3 1
  restack: 2 1 3
  focus: 3
click 2
  restack: 1 3 2
  focus: 2
click 1
  restack: 2 1 3
  focus: 3
close 3
  restack: 2 1
  focus: 1

# The application can come forward when the user asks for it, and not before.
activate 2
  attention: 2
outside
launch
  launch: 3
activate 2 3
  restack: 1 2
  focus: 2

# It goes to another workspace with its palette (4).
dialog 4 2
  restack: 1 2 4
  focus: 4
move 2 1
  restack: 2 4 1
  focus: 1
click 4
  refused: it's on another workspace
switch 1
  restack: 1 2 4
  focus: 4
switch 2
  focus: nobody
type
  the key goes nowhere

# Mistakes are refused.
close 3
  refused: no such window
dialog 5 3
  refused: no such owner
open 1 0
  refused: it's already open

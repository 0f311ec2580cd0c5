# Windows are minimized, moved and opened while Show Desktop has them hidden.
launch
  launch: 1
open 1 0 1
  restack: 1
  focus: 1
launch
  launch: 2
open 2 0 2
  restack: 1 2
  focus: 2
launch
  launch: 3
open 3 0 3
  restack: 1 2 3
  focus: 3
desktop
  minimized: 1 2 3
  focus: nobody
minimize 3
move 1 1
dialog 4 2
  restack: 1 2 4 3
  minimized: 1 2 4 3
  attention: 4
desktop
  restack: 1 3 2 4
  minimized: 1 3
  focus: 2
switch 1
  focus: nobody
desktop
  restack: 3 2 4 1
  minimized: 3
  focus: 1

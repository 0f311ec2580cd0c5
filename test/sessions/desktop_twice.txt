# Show Desktop ends a launch, and restores what two presses have hidden.
launch
  launch: 1
open 1 0 1
  restack: 1
  focus: 1
launch
  launch: 2
desktop
  minimized: 1
  focus: nobody
open 2 0 2
  restack: 1 2
  attention: 2
desktop
  minimized: 1 2
desktop
  restack: 2 1
  minimized: none
  focus: 1

# Show Desktop leaves the stack, other workspaces and a minimized window alone.
launch
  launch: 1
open 1 0 1
  restack: 1
  focus: 1
launch
  launch: 2
open 2 0 2
  restack: 1 2
  focus: 2
launch
  launch: 3
open 3 0 3
  restack: 1 2 3
  focus: 3
open 4 1
  restack: 1 2 4 3
  attention: 4
minimize 1
  minimized: 1
desktop
  minimized: 1 2 3
  focus: nobody
desktop
  minimized: 1
  focus: 3

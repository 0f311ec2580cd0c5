# Show Desktop ends a launch even with nothing to do, and minimizing doesn't.
launch
  launch: 1
desktop
open 1 0 1
  restack: 1
  attention: 1
launch
  launch: 2
minimize 1
  minimized: 1
activate 1 2
  minimized: none
  focus: 1

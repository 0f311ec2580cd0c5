# The only visible window isn't lowered, but a hidden or minimized one is.
launch
  launch: 1
open 1 0 1
  restack: 1
  focus: 1
launch
  launch: 2
open 2 0 2
  restack: 1 2
  focus: 2
open 3 1
  restack: 1 3 2
  attention: 3
minimize 1
  minimized: 1
lower 2
lower 3
  restack: 3 1 2
lower 1
  restack: 1 3 2

# Lowering doesn't end a launch.
launch
  launch: 1
open 1 0 1
  restack: 1
  focus: 1
launch
  launch: 2
open 2 0 2
  restack: 1 2
  focus: 2
launch
  launch: 3
lower 2
  restack: 2 1
  focus: 1
open 3 0 3
  restack: 2 1 3
  focus: 3

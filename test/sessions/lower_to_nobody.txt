# Nobody gets the keyboard if the other windows are all held back.
launch
  launch: 1
open 1 0 1
  restack: 1
  focus: 1
open 2 0
  restack: 2 1
  attention: 2
lower 1
  restack: 1 2
  focus: nobody
lower 2
  restack: 2 1

# Nobody gets the keyboard if the next window is waiting for a held-back dialog.
launch
  launch: 1
open 1 0 1
  restack: 1
  focus: 1
launch
  launch: 2
open 2 0 2
  restack: 1 2
  focus: 2
modal 3 1
  restack: 1 3 2
  attention: 3
lower 2
  restack: 2 1 3
  focus: nobody

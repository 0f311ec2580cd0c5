# Once it has moved into view, 1 is the visible window that had the keyboard last.
launch
  launch: 1
open 1 0 1
  restack: 1
  focus: 1
switch 1
  focus: nobody
launch
  launch: 2
open 2 1 2
  restack: 1 2
  focus: 2
desktop
  minimized: 2
  focus: nobody
move 1 1
  restack: 2 1
  focus: 1

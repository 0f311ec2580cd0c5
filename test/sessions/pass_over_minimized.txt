# Inheriting and switching pass over a minimized window.
launch
  launch: 1
open 1 0 1
  restack: 1
  focus: 1
open 2 0
  restack: 2 1
  attention: 2
minimize 1
  minimized: 1
  focus: nobody
switch 1
click 1
  refused: it's on another workspace
switch 0
  restack: 1 2
  focus: 2
close 2
  restack: 1
  focus: nobody
minimize 9
  refused: no such window

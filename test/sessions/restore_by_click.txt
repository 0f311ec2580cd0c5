# A family is minimized by its dialog, and a click on its main window restores it.
launch
  launch: 1
open 1 0 1
  restack: 1
  focus: 1
launch
  launch: 2
open 2 0 2
  restack: 1 2
  focus: 2
modal 3 2
  restack: 1 2 3
  focus: 3
minimize 3
  restack: 2 3 1
  minimized: 2 3
  focus: 1
minimize 2
click 2
  restack: 1 2 3
  minimized: none
  focus: 3

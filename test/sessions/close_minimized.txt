# A minimized main window's dialogs stay minimized, each as its own family.
launch
  launch: 1
open 1 0 1
  restack: 1
  focus: 1
dialog 2 1
  restack: 1 2
  focus: 2
dialog 3 1
  restack: 1 2 3
  focus: 3
minimize 1
  minimized: 1 2 3
  focus: nobody
close 1
  restack: 2 3
  minimized: 2 3
move 2 1
switch 1
switch 0
launch
  launch: 2
dialog 4 3 2
  restack: 2 3 4
  minimized: 2
  focus: 4

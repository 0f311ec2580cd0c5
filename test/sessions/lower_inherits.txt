# The next family's last used window gets the keyboard, but only inherits it.
launch
  launch: 1
open 1 0 1
  restack: 1
  focus: 1
dialog 2 1
  restack: 1 2
  focus: 2
click 1
  focus: 1
launch
  launch: 2
open 3 0 2
  restack: 1 2 3
  focus: 3
modal 4 3
  restack: 1 2 3 4
  focus: 4
lower 3
  restack: 3 4 1 2
  focus: 1
dialog 5 1
  restack: 3 4 1 2 5
  attention: 5

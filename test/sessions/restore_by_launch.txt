# Only the latest launch restores a family. Other requests ask for attention.
launch
  launch: 1
open 1 0 1
  restack: 1
  focus: 1
launch
  launch: 2
open 2 0 2
  restack: 1 2
  focus: 2
minimize 2
  restack: 2 1
  minimized: 2
  focus: 1
launch
  launch: 3
type
  the key goes to 1
activate 2 3
  attention: 2
activate 2
  attention: 2
modal 3 2
  restack: 2 3 1
  minimized: 2 3
  attention: 3
launch
  launch: 4
activate 2 4
  restack: 1 2 3
  minimized: none
  focus: 3

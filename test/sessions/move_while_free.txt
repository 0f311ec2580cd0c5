# 2 had the keyboard last, before and after the move, so 1 isn't offered it.
launch
  launch: 1
open 1 0 1
  restack: 1
  focus: 1
launch
  launch: 2
open 2 0 2
  restack: 1 2
  focus: 2
type
  the key goes to 2
modal 3 2 2
  restack: 1 2 3
  focus: nobody
  attention: 3
move 1 0
type
  the key goes nowhere

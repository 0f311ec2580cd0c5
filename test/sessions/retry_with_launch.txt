# With a launch for the key that submits the password, the retry gets the keyboard.
launch
  launch: 1
open 1 0 1
  restack: 1
  focus: 1
launch
  launch: 2
open 2 0 2
  restack: 1 2
  focus: 2
type
  the key goes to 2
launch
  launch: 3
close 2
  restack: 1
  focus: 1
open 3 0 3
  restack: 1 3
  focus: 3
type
  the key goes to 3

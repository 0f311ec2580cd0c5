# Typing the password ended the launch, so the retry opens behind the previous application.
launch
  launch: 1
open 1 0 1
  restack: 1
  focus: 1
launch
  launch: 2
open 2 0 2
  restack: 1 2
  focus: 2
type
  the key goes to 2
close 2
  restack: 1
  focus: 1
open 3 0 2
  restack: 3 1
  attention: 3
type
  the key goes to 1

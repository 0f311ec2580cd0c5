# A key that's typed before the retry opens goes to the previous application, and ends that launch.
launch
  launch: 1
open 1 0 1
  restack: 1
  focus: 1
launch
  launch: 2
open 2 0 2
  restack: 1 2
  focus: 2
type
  the key goes to 2
launch
  launch: 3
close 2
  restack: 1
  focus: 1
type
  the key goes to 1
open 3 0 3
  restack: 3 1
  attention: 3
type
  the key goes to 1

# Lowering passes over a held-back window, and the lowered one keeps its turn.
launch
  launch: 1
open 1 0 1
  restack: 1
  focus: 1
launch
  launch: 2
open 2 0 2
  restack: 1 2
  focus: 2
open 3 0
  restack: 1 3 2
  attention: 3
lower 2
  restack: 2 3 1
  focus: 1
close 1
  restack: 3 2
  focus: 2

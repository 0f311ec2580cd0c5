test "a window goes on top, or next to its neighbor" {
  var stack = Stack.new()
  stack.add_on_top(1)
  stack.add_on_top(2)
  stack.add_below(3, 1)
  stack.add_above(4, 1)
  stack.add_above(5, 2)
  expect stack.ids == [3, 1, 4, 2, 5]
}

test "removing a window leaves the others in order" {
  var stack = Stack { ids: [4, 1, 3, 2] }
  stack.remove(1)
  expect stack.ids == [4, 3, 2]
}

test "the highest of some windows goes by the stack, and not by their ids" {
  stack = Stack { ids: [5, 1, 4, 2, 3] }
  expect stack.highest(Set.of([4, 2, 5])) == 2
}

test "lifted windows keep their order, and so do the rest" {
  var stack = Stack { ids: [5, 1, 4, 2, 3] }
  stack.lift(Set.of([2, 5]))
  expect stack.ids == [1, 4, 3, 5, 2]
}

test "sunk windows go to the bottom or just above a floor, and all keep their order" {
  var stack = Stack { ids: [5, 1, 4, 2, 3] }
  stack.sink(Set.of([3, 4]), floor: 5)
  expect stack.ids == [5, 4, 3, 1, 2]
  stack.sink(Set.of([2, 4]), floor: none)
  expect stack.ids == [4, 2, 5, 3, 1]
}

test "a launch is the latest until the next action, whatever that one's time is" {
  var actions = Actions.new()
  launch = actions.launch(100)
  expect actions.is_latest_launch(launch)

  actions.act(each(0, 99, 100, 101, Time.max_value()))
  expect not actions.is_latest_launch(launch)
}

test "the key that causes a launch doesn't end it" {
  var actions = Actions.new()
  actions.act(100)
  launch = actions.launch(100)
  expect actions.is_latest_launch(launch)
}

test "a second launch ends the first" {
  var actions = Actions.new()
  first = actions.launch(100)
  second = actions.launch(each(100, 101))
  expect actions.is_latest_launch(second) and not actions.is_latest_launch(first)
}

test "a launch that's reported late isn't the latest, and doesn't end a newer one" {
  var actions = Actions.new()
  newer = actions.launch(200)
  older = actions.launch(100)
  expect actions.is_latest_launch(newer) and not actions.is_latest_launch(older)
}

test "actions that are reported out of order don't hide the latest" {
  var actions = Actions.new()
  actions.act(200)
  actions.act(100)
  launch = actions.launch(150)
  expect not actions.is_latest_launch(launch)
}

test "a launch from the far future still ends at the next key" {
  var actions = Actions.new()
  launch = actions.launch(Time.max_value())
  actions.act(5)
  expect not actions.is_latest_launch(launch)
}

test "a launch that was never made isn't the latest" {
  expect not Actions.new().is_latest_launch(Launch { number: each(-1, 0, 1) })
}

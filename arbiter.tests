const editor: WindowId = 1
const browser: WindowId = 2
const slow_app: WindowId = 3

const nothing = Instructions { focus: :keep, restack: false, attention: none }

fn raised(id: WindowId) -> Instructions {
  Instructions { focus: :give(id), restack: true, attention: none }
}

fn held_back(id: WindowId) -> Instructions {
  Instructions { focus: :keep, restack: true, attention: id }
}

// By time 10, the user has launched the editor and then the browser, which has the keyboard.
fn working() -> Arbiter {
  var arbiter = Arbiter.new(0)
  for id in [editor, browser] {
    launch = arbiter.launch(10)
    _ = arbiter.open_window(id, 0, launch)
  }

  arbiter
}

test "a window that the user is waiting for takes the keyboard" {
  var arbiter = working()
  launch = arbiter.launch(20)
  expect arbiter.open_window(slow_app, 0, launch) == raised(slow_app)
  expect arbiter.stack() == [editor, browser, slow_app]
}

test "a slow window opens behind the one where the user is typing a password" {
  var arbiter = working()
  launch = arbiter.launch(20)
  arbiter.type_key(21)
  expect arbiter.open_window(slow_app, 0, launch) == held_back(slow_app)
  expect arbiter.focus() == browser and arbiter.stack() == [editor, slow_app, browser]
}

test "any other action holds a slow window back too" {
  var arbiter = working()
  launch = arbiter.launch(20)
  match each("click", "refused click", "panel", "launch") {
    "click" => _ = arbiter.click(browser, 21)
    "refused click" => expect arbiter.click(99, 21) fails :unknown_window
    "panel" => arbiter.act_outside(21)
    else => _ = arbiter.launch(21)
  }

  expect arbiter.open_window(slow_app, 0, launch) == held_back(slow_app)
}

test "a window that nobody launched doesn't take even a free keyboard" {
  var arbiter = Arbiter.new(0)
  expect arbiter.open_window(slow_app, 0, none) == held_back(slow_app)
  expect arbiter.focus() is none
}

test "one launch can open several windows, until the user types in one" {
  var arbiter = working()
  launch = arbiter.launch(20)
  expect arbiter.open_window(4, 0, launch) == raised(4)
  expect arbiter.open_window(5, 0, launch) == raised(5)
  arbiter.type_key(21)
  expect arbiter.open_window(6, 0, launch) == held_back(6)
}

test "a window that opens on a hidden workspace only asks for attention" {
  var arbiter = working()
  launch = arbiter.launch(20)
  expect arbiter.open_window(slow_app, 1, launch) == held_back(slow_app)
}

test "a click focuses and raises, and a second one has nothing to do" {
  var arbiter = working()
  expect arbiter.click(editor, 20) == raised(editor)
  expect arbiter.stack() == [browser, editor]
  expect arbiter.click(editor, 21) == nothing
}

test "a hidden window can't be clicked" {
  var arbiter = working()
  _ = arbiter.open_window(slow_app, 1, none)
  expect arbiter.click(slow_app, 20) fails :hidden_window
  expect arbiter.focus() == browser
}

test "an id can't be opened twice" {
  var arbiter = working()
  expect arbiter.open_window(editor, 1, none) fails :already_open
  expect arbiter.stack() == [editor, browser]
}

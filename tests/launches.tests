// When a new main window gets the keyboard, and what ends its launch.

import arbiter { Arbiter, Time }
import ./helpers {
  attention_for, browser, dialog, editor, held_back, launched, raised, slow_app, splash, unknown,
  viewer,
}

test "a window that the user is waiting for takes the keyboard" {
  var arbiter = launched([editor, browser])
  launch = arbiter.launch(20)
  expect arbiter.open_window(slow_app, 0, launch) == raised(slow_app)
  expect arbiter.stack() == [editor, browser, slow_app]
}

test "a slow window opens behind the one where the user is typing a password" {
  var arbiter = launched([editor, browser])
  launch = arbiter.launch(20)
  arbiter.type_key(21)
  expect arbiter.open_window(slow_app, 0, launch) == held_back(slow_app)
  expect arbiter.focus() == browser and arbiter.stack() == [editor, slow_app, browser]
}

test "any other action holds a slow window back too" {
  var arbiter = launched([editor, browser])
  launch = arbiter.launch(20)
  match each("click", "refused click", "panel", "launch") {
    "click" => _ = arbiter.click(browser, 21)
    "refused click" => expect arbiter.click(unknown, 21) fails :unknown_window
    "panel" => arbiter.act_outside(21)
    else => _ = arbiter.launch(21)
  }

  expect arbiter.open_window(slow_app, 0, launch) == held_back(slow_app)
}

test "a window that nobody launched doesn't take even a free keyboard" {
  var arbiter = Arbiter.new(0)
  expect arbiter.open_window(slow_app, 0, none) == held_back(slow_app)
  expect arbiter.focus() is none
}

test "one launch can open several windows, until the user types in one" {
  var arbiter = launched([editor, browser])
  launch = arbiter.launch(20)
  expect arbiter.open_window(splash, 0, launch) == raised(splash)
  expect arbiter.open_window(slow_app, 0, launch) == raised(slow_app)
  arbiter.type_key(21)
  expect arbiter.open_window(viewer, 0, launch) == held_back(viewer)
}

test "a splash screen that closes doesn't use up its launch" {
  var arbiter = launched([editor, browser])
  launch = arbiter.launch(20)
  _ = arbiter.open_window(splash, 0, launch)
  _ = arbiter.close(splash)
  expect arbiter.open_window(slow_app, 0, launch) == raised(slow_app)
}

test "an id can't be opened twice" {
  var arbiter = launched([editor, browser])
  expect arbiter.open_window(editor, 1, none) fails :already_open
  expect arbiter.stack() == [editor, browser]
}

test "after one time far in the future, a launch only gets attention, but a click works" {
  var arbiter = launched([editor, browser])
  arbiter.type_key(Time.max_value())
  arbiter.act_outside(20)
  launch = arbiter.launch(20)
  expect arbiter.open_window(slow_app, 0, launch) == held_back(slow_app)
  expect arbiter.open_dialog(dialog, browser, false, launch) == held_back(dialog)
  expect arbiter.activate(editor, launch) == attention_for(editor)
  expect arbiter.click(slow_app, 21) == raised(slow_app)
}

test "after a recovery, a new launch gets the keyboard, and an old one doesn't" {
  var lost = Arbiter.new(0)
  first = lost.launch(20)
  last = lost.launch(Time.max_value())

  var arbiter = Arbiter.new_after(0, last, 30)
  launch = arbiter.launch(40)
  expect arbiter.open_window(browser, 0, launch) == raised(browser)
  expect arbiter.open_window(slow_app, 0, each(first, last)) == held_back(slow_app)
}

test "a launch from before a recovery is over, even if it's only reported afterward" {
  var arbiter = Arbiter.new_after(0, none, 30)
  launch = arbiter.launch(each(0, 29))
  expect arbiter.open_window(slow_app, 0, launch) == held_back(slow_app)
}

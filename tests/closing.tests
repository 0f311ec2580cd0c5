// Where the keyboard goes when a window closes.

import arbiter { Arbiter, Instructions, WindowId }
import ./helpers {
  browser, dialog, editor, held_back, launched, nothing, other_dialog, raised, restacked, slow_app,
}

test "the keyboard goes back to the window that had it last, past a late arrival" {
  var arbiter = launched([editor, browser])
  _ = arbiter.open_window(slow_app, 0, none)
  expect arbiter.close(browser) == raised(editor)
  expect arbiter.stack() == [slow_app, editor]
  expect arbiter.close(editor) == Instructions { ..restacked, focus: :clear }
}

test "the keyboard goes back through every window that has had it" {
  var arbiter = Arbiter.new(0)
  for id in 0..40 {
    launch = arbiter.launch(10)
    _ = arbiter.open_window(WindowId(id), 0, launch)
  }

  for id in reverse 1..40 {
    expect arbiter.close(WindowId(id)) == raised(WindowId(id - 1))
  }
}

test "closing a background window leaves the keyboard alone" {
  var arbiter = launched([editor, browser])
  expect arbiter.close(editor) == restacked
  expect arbiter.close(editor) fails :unknown_window
}

test "a dialog hands the keyboard to its owner, and not to the window before it" {
  var arbiter = launched([editor, browser])
  launch = arbiter.launch(20)
  _ = arbiter.open_dialog(dialog, editor, true, launch)
  if each(false, true) { arbiter.act_outside(21) }
  expect arbiter.close(dialog) == raised(editor)
}

test "a dialog that follows another gets the keyboard, if it opens just after that one closes" {
  var arbiter = launched([editor, browser])
  _ = arbiter.open_dialog(dialog, browser, true, none)
  _ = arbiter.close(dialog)
  expect arbiter.open_dialog(other_dialog, browser, true, none) == raised(other_dialog)
}

test "a dialog hands the keyboard to a waiting sibling only if that has had it" {
  var arbiter = launched([editor, browser])
  _ = arbiter.open_dialog(dialog, browser, true, none)
  arbiter.act_outside(20)
  _ = arbiter.open_dialog(other_dialog, browser, true, none)
  was_picked = each(false, true)
  if was_picked {
    _ = arbiter.click(other_dialog, 21)
    _ = arbiter.click(dialog, 22)
  }

  if each(false, true) { arbiter.type_key(23) } else { arbiter.act_outside(23) }
  if was_picked {
    expect arbiter.close(dialog).focus == :give(other_dialog)
  } else {
    expect arbiter.close(dialog).focus == :clear
  }
}

test "a late dialog doesn't get the keyboard when the window in front of it closes" {
  var arbiter = launched([editor, browser])
  _ = arbiter.open_dialog(dialog, editor, true, none)
  expect arbiter.close(browser).focus == :clear
}

test "a window that only inherited the keyboard can't pass it to a new dialog" {
  var arbiter = launched([editor, browser])
  arbiter.type_key(20)
  _ = arbiter.close(browser)
  expect arbiter.open_dialog(dialog, editor, false, none) == held_back(dialog)
}

test "a family that loses the keyboard and gets it back can't pass it to a new dialog" {
  var arbiter = launched([editor, browser])
  launch = arbiter.launch(20)
  _ = arbiter.close(editor)
  arbiter.type_key(21)
  if each(false, true) {
    _ = arbiter.open_dialog(dialog, browser, true, launch)
    _ = arbiter.close(dialog)
  } else {
    _ = arbiter.move_to_workspace(browser, 1)
    _ = arbiter.move_to_workspace(browser, 0)
  }

  expect arbiter.focus() == browser
  expect arbiter.open_dialog(other_dialog, browser, false, none) == held_back(other_dialog)
}

test "an owner gets the keyboard back when the late dialog that blocked it closes" {
  var arbiter = launched([editor, browser])
  arbiter.act_outside(20)
  _ = arbiter.open_dialog(dialog, browser, true, none)
  expect arbiter.close(dialog) == raised(browser)
}

test "an unrelated window doesn't hand out a free keyboard by closing or moving" {
  var arbiter = launched([editor, browser])
  _ = arbiter.open_window(slow_app, 1, none)

  // The user left the browser for the editor, which is now blocked by a late dialog.
  launch = arbiter.launch(20)
  _ = arbiter.open_dialog(dialog, editor, true, launch)
  arbiter.act_outside(21)
  _ = arbiter.open_dialog(other_dialog, editor, true, none)
  expect arbiter.close(dialog).focus == :clear

  if each(false, true) {
    expect arbiter.close(slow_app) == restacked
  } else {
    expect arbiter.move_to_workspace(slow_app, each(0, 1, 2)) == nothing
  }
}

test "a window with a reused id doesn't inherit the old one's turn" {
  var arbiter = launched([editor, browser])
  _ = arbiter.close(editor)
  _ = arbiter.open_window(editor, 0, none)
  expect arbiter.close(browser).focus == :clear
}

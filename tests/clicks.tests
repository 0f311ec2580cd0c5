// Where a click sends the keyboard.

import ./helpers {
  browser, dialog, editor, focused, held_back, launched, nothing, other_dialog, raised, slow_app,
}

test "a click focuses and raises, and a second one has nothing to do" {
  var arbiter = launched([editor, browser])
  expect arbiter.click(editor, 20) == raised(editor)
  expect arbiter.stack() == [browser, editor]
  expect arbiter.click(editor, 21) == nothing
}

test "a hidden window can't be clicked" {
  var arbiter = launched([editor, browser])
  _ = arbiter.open_window(slow_app, 1, none)
  expect arbiter.click(slow_app, 20) fails :hidden_window
  expect arbiter.focus() == browser
}

test "a click on a blocked window goes to its innermost dialog" {
  var arbiter = launched([editor, browser])
  _ = arbiter.open_dialog(dialog, editor, true, none)
  _ = arbiter.open_dialog(other_dialog, dialog, true, none)
  expect arbiter.click(editor, 20) == raised(other_dialog)
  expect arbiter.stack() == [browser, editor, dialog, other_dialog]
}

test "an owner can have the keyboard below a dialog that isn't modal" {
  var arbiter = launched([editor, browser])
  _ = arbiter.open_dialog(dialog, browser, false, none)
  expect arbiter.click(browser, 20) == focused(browser)
  expect arbiter.stack() == [editor, browser, dialog]
}

test "of two keys or clicks, the one that's reported last is the latest, whatever their times" {
  var arbiter = launched([editor, browser])
  arbiter.act_outside(30)
  arbiter.type_key(20)
  expect arbiter.open_dialog(dialog, browser, false, none) == raised(dialog)

  arbiter.type_key(50)
  arbiter.act_outside(40)
  expect arbiter.open_dialog(other_dialog, browser, false, none) == held_back(other_dialog)
}

// When an open window that asks for the keyboard gets it.

import ./helpers { attention_for, browser, dialog, editor, launched, nothing, raised, unknown }

test "an open window comes forward for the link that the user just clicked" {
  var arbiter = launched([editor, browser])
  _ = arbiter.click(editor, 20)
  launch = arbiter.launch(20)
  expect arbiter.activate(browser, launch) == raised(browser)
}

test "an activation that's late or uncalled for only asks for attention" {
  var arbiter = launched([editor, browser])
  launch = arbiter.launch(20)
  arbiter.type_key(21)
  expect arbiter.activate(editor, launch) == attention_for(editor)
  expect arbiter.activate(editor, none) == attention_for(editor)
}

test "a blocked window's request is made for its dialog" {
  var arbiter = launched([editor, browser])
  _ = arbiter.open_dialog(dialog, editor, true, none)
  expect arbiter.activate(editor, none).attention == dialog

  launch = arbiter.launch(20)
  expect arbiter.activate(editor, launch) == raised(dialog)
}

test "the family that's in use may move the keyboard among its own windows" {
  var arbiter = launched([editor, browser])
  _ = arbiter.open_dialog(dialog, browser, false, none)
  expect arbiter.activate(browser, none).focus == :give(browser)
}

test "the window that has the keyboard never asks for attention" {
  var arbiter = launched([editor, browser])
  arbiter.act_outside(20)
  expect arbiter.activate(browser, none) == nothing
}

test "an unknown window can't be activated" {
  var arbiter = launched([editor, browser])
  expect arbiter.activate(unknown, none) fails :unknown_window
}

// When a new dialog gets the keyboard, and why a late one can't steal it afterward.

import arbiter { Arbiter, Instructions }
import ./helpers {
  attention_for, browser, dialog, editor, held_back, late_dialog, launched, other_dialog, raised,
  slow_app,
}

// The user is typing a password in one of the browser's dialogs, and another has arrived late.
fn typing_past_late_dialog(is_modal: Bool) -> Arbiter {
  var arbiter = launched([editor, browser])
  _ = arbiter.open_dialog(dialog, browser, false, none)
  launch = arbiter.launch(20)
  arbiter.type_key(21)
  _ = arbiter.open_dialog(late_dialog, browser, is_modal, launch)
  arbiter.type_key(22)
  arbiter
}

test "a dialog takes the keyboard from the owner that the user is working in" {
  var arbiter = launched([editor, browser])
  if each(false, true) { arbiter.type_key(20) }
  expect arbiter.open_dialog(dialog, browser, each(false, true), none) == raised(dialog)
}

test "a dialog may follow from an action in its sibling" {
  var arbiter = launched([editor, browser])
  _ = arbiter.open_dialog(dialog, browser, false, none)
  arbiter.type_key(20)
  expect arbiter.open_dialog(other_dialog, browser, true, none) == raised(other_dialog)
  expect arbiter.stack() == [editor, browser, dialog, other_dialog]
}

test "a background window's dialog stays back with its owner" {
  var arbiter = launched([editor, browser])
  arbiter.type_key(20)
  expect arbiter.open_dialog(dialog, editor, each(false, true), none) == held_back(dialog)
  expect arbiter.stack() == [editor, dialog, browser]
}

test "a dialog that the user launched brings its owner forward" {
  var arbiter = launched([editor, browser])
  launch = arbiter.launch(20)
  expect arbiter.open_dialog(dialog, editor, true, launch) == raised(dialog)
  expect arbiter.stack() == [browser, editor, dialog]
}

test "a dialog whose launch is over is held back, even in the family that's in use" {
  var arbiter = launched([editor, browser])
  launch = arbiter.launch(20)
  arbiter.type_key(21)
  expect arbiter.open_dialog(dialog, browser, false, launch) == held_back(dialog)
}

test "a late dialog can't take the typing by asking again with no launch" {
  var arbiter = typing_past_late_dialog(is_modal: each(false, true))
  expect arbiter.activate(late_dialog, none) == attention_for(late_dialog)
}

test "a late dialog can't take the typing through the owner that it blocks" {
  var arbiter = typing_past_late_dialog(is_modal: true)
  expect arbiter.activate(browser, none) == attention_for(late_dialog)
}

test "a late dialog can't take the typing through a dialog of its own" {
  var arbiter = typing_past_late_dialog(is_modal: each(false, true))
  expect arbiter.open_dialog(other_dialog, late_dialog, each(false, true), none)
    == held_back(other_dialog)
}

test "a late dialog doesn't get the typing when the password's dialog times out" {
  var arbiter = typing_past_late_dialog(is_modal: true)
  expect arbiter.close(dialog).focus == :clear
}

test "a late dialog needs no launch once the user has picked it or launched it again" {
  var arbiter = typing_past_late_dialog(is_modal: false)
  if each(false, true) {
    expect arbiter.click(late_dialog, 23) == raised(late_dialog)
  } else {
    launch = arbiter.launch(23)
    expect arbiter.activate(late_dialog, launch) == raised(late_dialog)
  }

  _ = arbiter.click(dialog, 24)
  expect arbiter.activate(late_dialog, none) == raised(late_dialog)
}

test "the focused dialog's owners aren't held back, though they've never had the keyboard" {
  var arbiter = launched([editor, browser])
  _ = arbiter.open_window(slow_app, 0, none)
  _ = arbiter.open_dialog(late_dialog, slow_app, false, none)
  _ = arbiter.open_dialog(dialog, late_dialog, false, none)
  _ = arbiter.click(dialog, 20)

  owner = each(slow_app, late_dialog)
  match each("activate", "open", "close") {
    "activate" => expect arbiter.activate(owner, none).focus == :give(owner)
    "open" => expect arbiter.open_dialog(other_dialog, owner, true, none) == raised(other_dialog)
    else => expect arbiter.close(dialog) == raised(late_dialog)
  }
}

test "a late modal dialog leaves nobody with the keyboard, until the user clicks" {
  var arbiter = launched([editor, browser])
  if each(false, true) { arbiter.act_outside(20) } else { _ = arbiter.launch(20) }
  expect arbiter.open_dialog(dialog, browser, true, none)
    == Instructions { focus: :clear, restack: true, attention: dialog }

  expect arbiter.click(browser, 21).focus == :give(dialog)
}

test "a dialog needs a new id and an open owner, so it can't own itself" {
  var arbiter = launched([editor, browser])
  expect arbiter.open_dialog(editor, browser, true, none) fails :already_open
  expect arbiter.open_dialog(dialog, dialog, true, none) fails :unknown_owner
  expect arbiter.focus() == browser and arbiter.stack() == [editor, browser]
}

// Where a late dialog goes among its siblings, and which of them answers for their owner.

import arbiter { Arbiter, Launch }
import ./helpers {
  attention_for, browser, dialog, editor, flagged, focused, held_back, inner_dialog, late_dialog,
  later_dialog, launched, other_dialog, other_inner_dialog, raised, restacked, slow_app,
}

// The editor shows a modal progress dialog, and the user has gone to work in the browser.
fn away_from_progress_dialog() -> Arbiter {
  var arbiter = launched([editor])
  _ = arbiter.open_dialog(dialog, editor, true, none)
  launch = arbiter.launch(20)
  _ = arbiter.open_window(browser, 0, launch)
  arbiter
}

// The slow application has arrived behind the editor, and has opened two modal dialogs.
fn two_late_dialogs() -> Arbiter {
  var arbiter = launched([editor])
  _ = arbiter.open_window(slow_app, 0, none)
  _ = arbiter.open_dialog(dialog, slow_app, true, none)
  _ = arbiter.open_dialog(other_dialog, slow_app, true, none)
  arbiter
}

test "a late question goes in front of the progress dialog, and answers for their owner" {
  var arbiter = away_from_progress_dialog()
  expect arbiter.open_dialog(late_dialog, editor, true, none) == held_back(late_dialog)
  expect arbiter.focus() == browser and arbiter.stack() == [editor, dialog, late_dialog, browser]

  expect arbiter.click(editor, 21) == raised(late_dialog)
  expect arbiter.stack() == [browser, editor, dialog, late_dialog]
  expect arbiter.close(late_dialog) == raised(dialog)
}

test "a close or a switch goes back to the dialog that had the keyboard, past a late question" {
  var arbiter = away_from_progress_dialog()
  _ = arbiter.open_dialog(late_dialog, editor, true, none)
  if each(false, true) {
    expect arbiter.close(browser) == raised(dialog)
    expect arbiter.stack() == [editor, late_dialog, dialog]
  } else {
    _ = arbiter.move_to_workspace(editor, 5)
    expect arbiter.switch_workspace(5, 21) == raised(dialog)
    expect arbiter.stack() == [browser, editor, late_dialog, dialog]
  }
}

test "minimizing, moving or lowering goes back to that dialog too" {
  var arbiter = away_from_progress_dialog()
  _ = arbiter.open_dialog(late_dialog, editor, true, none)
  expect arbiter.stack() == [editor, dialog, late_dialog, browser]
  match each("minimize", "move", "lower") {
    "minimize" => expect arbiter.minimize(browser) == flagged(raised(dialog))
    "move" => expect arbiter.move_to_workspace(browser, 1) == raised(dialog)
    else => expect arbiter.lower(browser) == raised(dialog)
  }

  expect arbiter.stack() == [browser, editor, late_dialog, dialog]
}

test "a request for attention doesn't pass to the owner when its dialog closes" {
  var arbiter = away_from_progress_dialog()
  expect arbiter.activate(editor, none) == attention_for(dialog)
  expect arbiter.close(dialog) == restacked and arbiter.stack() == [editor, browser]
}

test "of two late modal dialogs, the newer answers first, and the older stays held back" {
  var arbiter = two_late_dialogs()
  expect arbiter.stack() == [slow_app, dialog, other_dialog, editor]
  expect arbiter.activate(slow_app, none) == attention_for(other_dialog)
  expect arbiter.click(slow_app, 20) == raised(other_dialog)
  expect arbiter.stack() == [editor, slow_app, dialog, other_dialog]
  expect arbiter.close(other_dialog).focus == :clear
}

test "an older dialog that the user picked answers for its owner" {
  var arbiter = two_late_dialogs()
  for id in [dialog, editor, slow_app] { _ = arbiter.click(id, 20) }
  expect arbiter.focus() == dialog and arbiter.stack() == [editor, slow_app, other_dialog, dialog]
}

test "a hidden dialog passes its owner's dialogs at any depth, and no others" {
  var arbiter = launched([editor])
  _ = arbiter.open_window(slow_app, 5, none)
  _ = arbiter.open_dialog(dialog, slow_app, true, none)
  _ = arbiter.open_dialog(inner_dialog, dialog, true, none)
  expect arbiter.open_dialog(other_dialog, slow_app, false, none) == held_back(other_dialog)
  expect arbiter.focus() == editor
    and arbiter.stack() == [slow_app, dialog, inner_dialog, other_dialog, editor]
  expect arbiter.open_dialog(other_inner_dialog, dialog, false, none)
    == held_back(other_inner_dialog)
  expect arbiter.stack()
    == [slow_app, dialog, inner_dialog, other_inner_dialog, other_dialog, editor]
}

test "a late dialog stays below the sibling that has the keyboard, and that one's dialogs" {
  var arbiter = launched([editor])
  _ = arbiter.open_dialog(dialog, editor, false, none)
  _ = arbiter.open_dialog(other_dialog, editor, true, none)
  launch = arbiter.launch(20)
  arbiter.type_key(21)
  _ = arbiter.open_dialog(inner_dialog, other_dialog, false, launch)
  _ = arbiter.open_dialog(late_dialog, editor, true, launch)
  _ = arbiter.open_dialog(later_dialog, editor, true, launch)
  expect arbiter.focus() == other_dialog
    and arbiter.stack() == [editor, dialog, late_dialog, later_dialog, other_dialog, inner_dialog]
}

test "the focused window's own late dialogs stack in the order that they open" {
  var arbiter = launched([editor])
  launch = Launch { number: 1 }
  arbiter.type_key(20)
  for id in [dialog, other_dialog] { _ = arbiter.open_dialog(id, editor, false, launch) }
  expect arbiter.focus() == editor and arbiter.stack() == [editor, dialog, other_dialog]

  for id in [late_dialog, later_dialog] { _ = arbiter.open_dialog(id, editor, true, launch) }
  expect arbiter.focus() is none
    and arbiter.stack() == [editor, dialog, other_dialog, late_dialog, later_dialog]
  expect arbiter.click(editor, 21) == focused(later_dialog)
}

test "so do the late dialogs of the focused window's dialog" {
  var arbiter = launched([editor])
  arbiter.act_outside(20)
  _ = arbiter.open_dialog(dialog, editor, false, none)
  for id in [inner_dialog, other_inner_dialog] { _ = arbiter.open_dialog(id, dialog, true, none) }
  expect arbiter.focus() == editor
    and arbiter.stack() == [editor, dialog, inner_dialog, other_inner_dialog]
}

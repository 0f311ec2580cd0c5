// Minimizing a family, and what restores it.

import arbiter { Instructions, Launch }
import ./helpers {
  attention_for, browser, cleared, dialog, editor, flagged, held_back, inner_dialog, late_dialog,
  launched, minimized, nothing, other_dialog, raised, restacked, slow_app, unknown,
}

test "a family is minimized by any member, and a click on any member restores it" {
  var arbiter = launched([editor, browser])
  _ = arbiter.open_dialog(dialog, browser, true, none)
  expect arbiter.minimize(each(dialog, browser)) == flagged(raised(editor))
  expect arbiter.stack() == [browser, dialog, editor] and minimized(arbiter) == [browser, dialog]
  expect arbiter.minimize(browser) == nothing

  expect arbiter.click(each(dialog, browser), 20) == flagged(raised(dialog))
  expect arbiter.stack() == [editor, browser, dialog] and minimized(arbiter) == []
}

test "only the latest launch restores a family, and its other dialogs open minimized" {
  var arbiter = launched([editor, browser])
  expect arbiter.minimize(browser) == flagged(raised(editor))
  late = arbiter.launch(20)
  arbiter.type_key(21)
  expect arbiter.focus() == editor
  expect arbiter.activate(browser, late) == attention_for(browser)
  expect arbiter.activate(browser, none) == attention_for(browser)
  expect arbiter.open_dialog(dialog, browser, true, each(none, some(late)))
    == flagged(held_back(dialog))
  expect arbiter.stack() == [browser, dialog, editor] and minimized(arbiter) == [browser, dialog]

  launch = arbiter.launch(22)
  expect arbiter.activate(browser, launch) == flagged(raised(dialog))
  expect arbiter.stack() == [editor, browser, dialog] and minimized(arbiter) == []
}

test "inheriting and switching pass over a minimized window" {
  var arbiter = launched([editor])
  _ = arbiter.open_window(slow_app, 0, none)
  expect arbiter.minimize(editor) == flagged(cleared)
  expect arbiter.stack() == [slow_app, editor]

  expect arbiter.switch_workspace(1, 20) == nothing
  expect arbiter.click(editor, 21) fails :hidden_window
  expect arbiter.switch_workspace(0, 22) == raised(slow_app)
  expect arbiter.close(slow_app) == Instructions { ..restacked, focus: :clear }
  expect minimized(arbiter) == [editor]
  expect arbiter.minimize(unknown) fails :unknown_window
}

test "a minimized main window's dialogs stay minimized when it closes, and come back one by one" {
  var arbiter = launched([editor])
  for id in [dialog, other_dialog] { _ = arbiter.open_dialog(id, editor, false, none) }
  expect arbiter.minimize(editor) == flagged(cleared)
  expect minimized(arbiter) == [editor, dialog, other_dialog]
  expect arbiter.close(editor) == flagged(restacked)
  expect minimized(arbiter) == [dialog, other_dialog] and not arbiter.is_minimized(editor)

  expect arbiter.move_to_workspace(dialog, 1) == nothing
  expect arbiter.switch_workspace(1, 20) == nothing
  expect arbiter.switch_workspace(0, 21) == nothing

  launch = arbiter.launch(22)
  expect arbiter.open_dialog(inner_dialog, other_dialog, false, launch)
    == flagged(raised(inner_dialog))
  expect arbiter.stack() == [dialog, other_dialog, inner_dialog] and minimized(arbiter) == [dialog]
}

test "even the latest launch doesn't restore a family on another workspace" {
  var arbiter = launched([editor, browser])
  _ = arbiter.move_to_workspace(editor, 1)
  expect arbiter.minimize(editor) == flagged(nothing)
  launch = arbiter.launch(20)
  expect arbiter.activate(editor, launch) == attention_for(editor)
  expect arbiter.open_dialog(dialog, editor, false, launch) == flagged(held_back(dialog))
  expect minimized(arbiter) == [editor, dialog] and arbiter.workspace_of(editor) == 1
}

test "a window that inherits from a minimized one can't pass the keyboard to a new dialog" {
  var arbiter = launched([editor, browser])
  arbiter.type_key(20)
  _ = arbiter.minimize(browser)
  expect arbiter.open_dialog(dialog, editor, false, none) == held_back(dialog)
}

test "minimizing hands out a free keyboard only if that family had it last" {
  var arbiter = launched([editor, browser])
  arbiter.type_key(20)
  expect arbiter.open_dialog(late_dialog, browser, true, Launch { number: 2 }).focus == :clear
  if each(false, true) {
    expect arbiter.minimize(late_dialog) == flagged(raised(editor))
    expect arbiter.stack() == [browser, late_dialog, editor]
      and minimized(arbiter) == [browser, late_dialog]
  } else {
    expect arbiter.minimize(editor) == flagged(nothing)
    expect minimized(arbiter) == [editor]
  }
}

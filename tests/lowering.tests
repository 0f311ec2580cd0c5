// Sending a window to the back, as by a middle click or Alt-Escape.

import arbiter { Instructions }
import ./helpers {
  browser, dialog, editor, flagged, focused, held_back, late_dialog, launched, mail, minimized,
  nothing, other_dialog, raised, restacked, slow_app, unknown,
}

test "lowering the focused window again and again goes round all the applications" {
  var arbiter = launched([editor, browser, mail])
  expect arbiter.lower(mail) == raised(browser) and arbiter.stack() == [mail, editor, browser]
  expect arbiter.lower(browser) == raised(editor) and arbiter.stack() == [browser, mail, editor]
  expect arbiter.lower(editor) == raised(mail) and arbiter.stack() == [editor, browser, mail]
}

test "lowering a background window leaves the keyboard alone" {
  var arbiter = launched([editor, browser, mail])
  expect arbiter.lower(browser) == restacked and arbiter.stack() == [browser, editor, mail]
  expect arbiter.lower(browser) == nothing
  expect arbiter.lower(unknown) fails :unknown_window
}

test "after lowering, the next family's last used window only inherits the keyboard" {
  var arbiter = launched([editor])
  _ = arbiter.open_dialog(dialog, editor, false, none)
  expect arbiter.click(editor, 20) == focused(editor)
  launch = arbiter.launch(21)
  _ = arbiter.open_window(browser, 0, launch)
  _ = arbiter.open_dialog(other_dialog, browser, true, none)
  expect arbiter.lower(browser) == raised(editor)
    and arbiter.stack() == [browser, other_dialog, editor, dialog]
  expect arbiter.open_dialog(late_dialog, editor, false, none) == held_back(late_dialog)
}

test "lowering passes over a held-back window, and the lowered one keeps its turn" {
  var arbiter = launched([editor, browser])
  _ = arbiter.open_window(slow_app, 0, none)
  expect arbiter.lower(browser) == raised(editor) and arbiter.stack() == [browser, slow_app, editor]
  expect arbiter.close(editor) == raised(browser) and arbiter.stack() == [slow_app, browser]
}

test "the round passes over a window if only its closed dialog has had the keyboard" {
  var arbiter = launched([editor, browser])
  _ = arbiter.open_window(slow_app, 0, none)
  _ = arbiter.open_dialog(dialog, slow_app, true, none)
  _ = arbiter.click(slow_app, 20)
  arbiter.type_key(21)
  _ = arbiter.click(editor, 22)
  _ = arbiter.close(dialog)
  expect arbiter.stack() == [browser, slow_app, editor]
  expect arbiter.lower(editor) == raised(browser) and arbiter.stack() == [editor, slow_app, browser]
  expect arbiter.lower(browser) == raised(editor) and arbiter.stack() == [browser, slow_app, editor]
}

test "lowering leaves nobody with the keyboard if the other windows are all held back" {
  var arbiter = launched([editor])
  _ = arbiter.open_window(slow_app, 0, none)
  expect arbiter.lower(editor) == Instructions { ..restacked, focus: :clear }
  expect arbiter.stack() == [editor, slow_app]
  expect arbiter.lower(slow_app) == restacked and arbiter.stack() == [slow_app, editor]
}

test "lowering leaves nobody with the keyboard if the next window waits for a late dialog" {
  var arbiter = launched([editor, browser])
  _ = arbiter.open_dialog(late_dialog, editor, true, none)
  expect arbiter.lower(browser) == Instructions { ..restacked, focus: :clear }
  expect arbiter.stack() == [browser, editor, late_dialog]
}

test "the only visible window isn't lowered, but a hidden or minimized one is" {
  var arbiter = launched([editor, browser])
  _ = arbiter.open_window(slow_app, 1, none)
  expect arbiter.minimize(editor) == flagged(nothing)
  expect arbiter.lower(browser) == nothing
  expect arbiter.lower(slow_app) == restacked and arbiter.stack() == [slow_app, editor, browser]
  expect arbiter.lower(editor) == restacked and arbiter.stack() == [editor, slow_app, browser]
  expect minimized(arbiter) == [editor] and arbiter.workspace_of(slow_app) == 1

  // The user is still working in it.
  expect arbiter.open_dialog(dialog, browser, false, none) == raised(dialog)
}

test "lowering doesn't end a launch" {
  var arbiter = launched([editor, browser])
  launch = arbiter.launch(20)
  expect arbiter.lower(browser) == raised(editor)
  expect arbiter.open_window(mail, 0, launch) == raised(mail)
    and arbiter.stack() == [browser, editor, mail]
}

test "a lowered dialog stays above its owner, and the keyboard stays in their family" {
  var arbiter = launched([editor, browser])
  for id in [dialog, other_dialog] { _ = arbiter.open_dialog(id, browser, false, none) }
  _ = arbiter.click(browser, 20)
  expect arbiter.lower(other_dialog) == restacked
  expect arbiter.stack() == [editor, browser, other_dialog, dialog]
  expect arbiter.lower(other_dialog) == nothing
}

test "a dialog that takes the keyboard along is lowered with its family, so the round goes on" {
  var arbiter = launched([editor, browser, mail])
  _ = arbiter.open_dialog(dialog, mail, each(false, true), none)
  _ = arbiter.open_dialog(other_dialog, dialog, each(false, true), none)
  expect arbiter.lower(each(dialog, other_dialog)) == raised(browser)
  expect arbiter.stack() == [mail, dialog, other_dialog, editor, browser]
  expect arbiter.lower(browser) == raised(editor)
  expect arbiter.lower(editor) == raised(other_dialog)
}

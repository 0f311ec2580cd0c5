// What Show Desktop hides, and what it brings back.

import arbiter { Arbiter, Launch }
import ./helpers {
  browser, cleared, dialog, editor, flagged, focused, held_back, late_dialog, launched, mail,
  minimized, nothing, other_dialog, raised, slow_app,
}

test "Show Desktop hides and restores this workspace, but not a window that was minimized itself" {
  var arbiter = launched([editor, browser, mail])
  _ = arbiter.open_window(slow_app, 1, none)
  expect arbiter.minimize(editor) == flagged(nothing)
  expect arbiter.stack() == [editor, browser, slow_app, mail]

  expect arbiter.show_desktop(21) == flagged(cleared)
  expect minimized(arbiter) == [editor, browser, mail]
  expect arbiter.show_desktop(22) == flagged(focused(mail))
  expect minimized(arbiter) == [editor]
}

test "Show Desktop ends a launch, and restores what it hid however many presses ago" {
  var arbiter = launched([editor])
  launch = arbiter.launch(20)
  expect arbiter.show_desktop(21) == flagged(cleared)
  expect arbiter.open_window(slow_app, 0, launch) == held_back(slow_app)
  expect minimized(arbiter) == [editor]

  expect arbiter.show_desktop(22) == flagged(nothing)
  expect minimized(arbiter) == [editor, slow_app]
  expect arbiter.show_desktop(23) == flagged(raised(editor))
  expect arbiter.stack() == [slow_app, editor] and minimized(arbiter) == []
}

test "Show Desktop restores a family where it now is, unless it has been minimized itself since" {
  var arbiter = launched([editor, browser, mail])
  expect arbiter.show_desktop(21) == flagged(cleared)
  expect arbiter.minimize(mail) == nothing
  expect arbiter.move_to_workspace(editor, 1) == nothing
  expect arbiter.open_dialog(dialog, browser, false, none) == flagged(held_back(dialog))
  expect minimized(arbiter) == [editor, browser, dialog, mail]

  expect arbiter.show_desktop(22) == flagged(raised(browser))
  expect arbiter.stack() == [editor, mail, browser, dialog] and minimized(arbiter) == [editor, mail]

  expect arbiter.switch_workspace(1, 23) == cleared
  expect arbiter.show_desktop(24) == flagged(raised(editor))
  expect arbiter.stack() == [mail, browser, dialog, editor] and minimized(arbiter) == [mail]
}

test "Show Desktop ends a launch even with nothing to do, and minimizing doesn't" {
  var arbiter = Arbiter.new(0)
  late = arbiter.launch(10)
  expect arbiter.show_desktop(11) == nothing
  expect arbiter.open_window(slow_app, 0, late) == held_back(slow_app)

  launch = arbiter.launch(12)
  _ = arbiter.minimize(slow_app)
  expect arbiter.activate(slow_app, launch) == flagged(focused(slow_app))
}

test "restoring a family forgets how it was minimized" {
  var arbiter = launched([editor, browser])
  _ = arbiter.minimize(editor)
  _ = arbiter.click(editor, 20)
  for time in [u64(21), 22] { _ = arbiter.show_desktop(time) }
  expect minimized(arbiter) == [] and arbiter.focus() == editor
}

test "a dialog that outlives its main window comes back whenever that would have" {
  var arbiter = launched([editor, browser])
  _ = arbiter.open_dialog(dialog, browser, true, none)
  _ = arbiter.open_dialog(other_dialog, editor, true, none)
  _ = arbiter.minimize(editor)
  _ = arbiter.show_desktop(20)
  for id in [editor, browser] { _ = arbiter.close(id) }
  expect arbiter.show_desktop(21).focus == :give(dialog)
  expect minimized(arbiter) == [other_dialog]
}

test "the family that Show Desktop gives the keyboard to needs no launch, as after a switch" {
  var arbiter = launched([editor, browser])
  for time in [u64(20), 21] { _ = arbiter.show_desktop(time) }
  expect arbiter.open_dialog(dialog, browser, false, none) == raised(dialog)
}

test "Show Desktop twice gives the keyboard to a late dialog, as a switch does" {
  var arbiter = launched([editor])
  arbiter.type_key(20)
  expect arbiter.open_dialog(late_dialog, editor, true, Launch { number: 1 }).focus == :clear
  expect arbiter.show_desktop(21) == flagged(nothing)
  expect minimized(arbiter) == [editor, late_dialog]
  expect arbiter.show_desktop(22) == flagged(focused(late_dialog))
  expect minimized(arbiter) == []
}

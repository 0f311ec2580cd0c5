// Main windows.
const editor: WindowId = 1
const browser: WindowId = 2
const mail: WindowId = 3
const viewer: WindowId = 4
const splash: WindowId = 5
const slow_app: WindowId = 6

// Dialogs. The inner ones belong to another dialog.
const dialog: WindowId = 10
const other_dialog: WindowId = 11
const late_dialog: WindowId = 12
const later_dialog: WindowId = 13
const inner_dialog: WindowId = 14
const other_inner_dialog: WindowId = 15

// No test opens this one.
const unknown: WindowId = 99

const nothing = Instructions { focus: :keep, restack: false, attention: none }
const restacked = Instructions { ..nothing, restack: true }

fn focused(id: WindowId) -> Instructions { Instructions { ..nothing, focus: :give(id) } }
fn raised(id: WindowId) -> Instructions { Instructions { ..restacked, focus: :give(id) } }
fn attention_for(id: WindowId) -> Instructions { Instructions { ..nothing, attention: id } }
fn held_back(id: WindowId) -> Instructions { Instructions { ..restacked, attention: id } }

// Adds the flag that the set of minimized windows has changed.
fn flagged(instructions: Instructions) -> Instructions {
  Instructions { ..instructions, minimized_changed: true }
}

// By time 10, the user has launched these windows in turn, and is working in the last.
fn launched(ids: [WindowId]) -> Arbiter {
  var arbiter = Arbiter.new(0)
  for id in ids {
    launch = arbiter.launch(10)
    _ = arbiter.open_window(id, 0, launch)
  }

  arbiter
}

// Returns the minimized windows, from the bottom up.
fn minimized(arbiter: Arbiter) -> List<WindowId> {
  arbiter.stack().filter(id => arbiter.is_minimized(id))
}

test "a window that the user is waiting for takes the keyboard" {
  var arbiter = launched([editor, browser])
  launch = arbiter.launch(20)
  expect arbiter.open_window(slow_app, 0, launch) == raised(slow_app)
  expect arbiter.stack() == [editor, browser, slow_app]
}

test "a slow window opens behind the one where the user is typing a password" {
  var arbiter = launched([editor, browser])
  launch = arbiter.launch(20)
  arbiter.type_key(21)
  expect arbiter.open_window(slow_app, 0, launch) == held_back(slow_app)
  expect arbiter.focus() == browser and arbiter.stack() == [editor, slow_app, browser]
}

test "any other action holds a slow window back too" {
  var arbiter = launched([editor, browser])
  launch = arbiter.launch(20)
  match each("click", "refused click", "panel", "launch") {
    "click" => _ = arbiter.click(browser, 21)
    "refused click" => expect arbiter.click(unknown, 21) fails :unknown_window
    "panel" => arbiter.act_outside(21)
    else => _ = arbiter.launch(21)
  }

  expect arbiter.open_window(slow_app, 0, launch) == held_back(slow_app)
}

test "a window that nobody launched doesn't take even a free keyboard" {
  var arbiter = Arbiter.new(0)
  expect arbiter.open_window(slow_app, 0, none) == held_back(slow_app)
  expect arbiter.focus() is none
}

test "one launch can open several windows, until the user types in one" {
  var arbiter = launched([editor, browser])
  launch = arbiter.launch(20)
  expect arbiter.open_window(splash, 0, launch) == raised(splash)
  expect arbiter.open_window(slow_app, 0, launch) == raised(slow_app)
  arbiter.type_key(21)
  expect arbiter.open_window(viewer, 0, launch) == held_back(viewer)
}

test "a window that opens on a hidden workspace only asks for attention" {
  var arbiter = launched([editor, browser])
  launch = arbiter.launch(20)
  expect arbiter.open_window(slow_app, 1, launch) == held_back(slow_app)
}

test "a window and its dialog are on the workspace that it was opened on" (workspace: Workspace) {
  var arbiter = launched([editor, browser])
  _ = arbiter.open_window(slow_app, workspace, none)
  _ = arbiter.open_dialog(dialog, slow_app, false, none)
  expect [editor, slow_app, dialog].map(id => arbiter.workspace_of(id)) == [0, workspace, workspace]
}

test "a click focuses and raises, and a second one has nothing to do" {
  var arbiter = launched([editor, browser])
  expect arbiter.click(editor, 20) == raised(editor)
  expect arbiter.stack() == [browser, editor]
  expect arbiter.click(editor, 21) == nothing
}

test "a hidden window can't be clicked" {
  var arbiter = launched([editor, browser])
  _ = arbiter.open_window(slow_app, 1, none)
  expect arbiter.click(slow_app, 20) fails :hidden_window
  expect arbiter.focus() == browser
}

test "an id can't be opened twice" {
  var arbiter = launched([editor, browser])
  expect arbiter.open_window(editor, 1, none) fails :already_open
  expect arbiter.stack() == [editor, browser]
}

test "a dialog takes the keyboard from the owner that the user is working in" {
  var arbiter = launched([editor, browser])
  if each(false, true) { arbiter.type_key(20) }
  expect arbiter.open_dialog(dialog, browser, each(false, true), none) == raised(dialog)
}

test "of two keys or clicks, the one that's reported last is the latest, whatever their times" {
  var arbiter = launched([editor, browser])
  arbiter.act_outside(30)
  arbiter.type_key(20)
  expect arbiter.open_dialog(dialog, browser, false, none) == raised(dialog)

  arbiter.type_key(50)
  arbiter.act_outside(40)
  expect arbiter.open_dialog(other_dialog, browser, false, none) == held_back(other_dialog)
}

test "after one time far in the future, a launch only gets attention, but a click works" {
  var arbiter = launched([editor, browser])
  arbiter.type_key(Time.max_value())
  arbiter.act_outside(20)
  launch = arbiter.launch(20)
  expect arbiter.open_window(slow_app, 0, launch) == held_back(slow_app)
  expect arbiter.open_dialog(dialog, browser, false, launch) == held_back(dialog)
  expect arbiter.activate(editor, launch) == attention_for(editor)
  expect arbiter.click(slow_app, 21) == raised(slow_app)
}

test "after a recovery, a new launch gets the keyboard, and an old one doesn't" {
  var lost = Arbiter.new(0)
  first = lost.launch(20)
  last = lost.launch(Time.max_value())

  var arbiter = Arbiter.new_after(0, last, 30)
  launch = arbiter.launch(40)
  expect arbiter.open_window(browser, 0, launch) == raised(browser)
  expect arbiter.open_window(slow_app, 0, each(first, last)) == held_back(slow_app)
}

test "a launch from before a recovery is over, even if it's only reported afterward" {
  var arbiter = Arbiter.new_after(0, none, 30)
  launch = arbiter.launch(each(0, 29))
  expect arbiter.open_window(slow_app, 0, launch) == held_back(slow_app)
}

test "a dialog may follow from an action in its sibling" {
  var arbiter = launched([editor, browser])
  _ = arbiter.open_dialog(dialog, browser, false, none)
  arbiter.type_key(20)
  expect arbiter.open_dialog(other_dialog, browser, true, none) == raised(other_dialog)
  expect arbiter.stack() == [editor, browser, dialog, other_dialog]
}

test "a background window's dialog stays back with its owner" {
  var arbiter = launched([editor, browser])
  arbiter.type_key(20)
  expect arbiter.open_dialog(dialog, editor, each(false, true), none) == held_back(dialog)
  expect arbiter.stack() == [editor, dialog, browser]
}

test "a dialog that the user launched brings its owner forward" {
  var arbiter = launched([editor, browser])
  launch = arbiter.launch(20)
  expect arbiter.open_dialog(dialog, editor, true, launch) == raised(dialog)
  expect arbiter.stack() == [browser, editor, dialog]
}

test "a dialog whose launch is over is held back, even in the family that's in use" {
  var arbiter = launched([editor, browser])
  launch = arbiter.launch(20)
  arbiter.type_key(21)
  expect arbiter.open_dialog(dialog, browser, false, launch) == held_back(dialog)
}

// The user is typing a password in one of the browser's dialogs, and another has arrived late.
fn typing_past_late_dialog(is_modal: Bool) -> Arbiter {
  var arbiter = launched([editor, browser])
  _ = arbiter.open_dialog(dialog, browser, false, none)
  launch = arbiter.launch(20)
  arbiter.type_key(21)
  _ = arbiter.open_dialog(late_dialog, browser, is_modal, launch)
  arbiter.type_key(22)
  arbiter
}

test "a late dialog can't take the typing by asking again with no launch" {
  var arbiter = typing_past_late_dialog(is_modal: each(false, true))
  expect arbiter.activate(late_dialog, none) == attention_for(late_dialog)
}

test "a late dialog can't take the typing through the owner that it blocks" {
  var arbiter = typing_past_late_dialog(is_modal: true)
  expect arbiter.activate(browser, none) == attention_for(late_dialog)
}

test "a late dialog can't take the typing through a dialog of its own" {
  var arbiter = typing_past_late_dialog(is_modal: each(false, true))
  expect arbiter.open_dialog(other_dialog, late_dialog, each(false, true), none)
    == held_back(other_dialog)
}

test "a late dialog doesn't get the typing when the password's dialog times out" {
  var arbiter = typing_past_late_dialog(is_modal: true)
  expect arbiter.close(dialog).focus == :clear
}

test "a late dialog needs no launch once the user has picked it or launched it again" {
  var arbiter = typing_past_late_dialog(is_modal: false)
  if each(false, true) {
    expect arbiter.click(late_dialog, 23) == raised(late_dialog)
  } else {
    launch = arbiter.launch(23)
    expect arbiter.activate(late_dialog, launch) == raised(late_dialog)
  }

  _ = arbiter.click(dialog, 24)
  expect arbiter.activate(late_dialog, none) == raised(late_dialog)
}

test "the focused dialog's owners aren't held back, though they've never had the keyboard" {
  var arbiter = launched([editor, browser])
  _ = arbiter.open_window(slow_app, 0, none)
  _ = arbiter.open_dialog(late_dialog, slow_app, false, none)
  _ = arbiter.open_dialog(dialog, late_dialog, false, none)
  _ = arbiter.click(dialog, 20)

  owner = each(slow_app, late_dialog)
  match each("activate", "open", "close") {
    "activate" => expect arbiter.activate(owner, none).focus == :give(owner)
    "open" => expect arbiter.open_dialog(other_dialog, owner, true, none) == raised(other_dialog)
    else => expect arbiter.close(dialog) == raised(late_dialog)
  }
}

test "a late modal dialog leaves nobody with the keyboard, until the user clicks" {
  var arbiter = launched([editor, browser])
  if each(false, true) { arbiter.act_outside(20) } else { _ = arbiter.launch(20) }
  expect arbiter.open_dialog(dialog, browser, true, none)
    == Instructions { focus: :clear, restack: true, attention: dialog }

  expect arbiter.click(browser, 21).focus == :give(dialog)
}

test "a click on a blocked window goes to its innermost dialog" {
  var arbiter = launched([editor, browser])
  _ = arbiter.open_dialog(dialog, editor, true, none)
  _ = arbiter.open_dialog(other_dialog, dialog, true, none)
  expect arbiter.click(editor, 20) == raised(other_dialog)
  expect arbiter.stack() == [browser, editor, dialog, other_dialog]
}

// Window 1 shows the modal progress dialog 2, and the user has gone to work in 3.
fn away_from_progress_dialog() -> Arbiter {
  var arbiter = launched([editor])
  _ = arbiter.open_dialog(dialog, editor, true, none)
  launch = arbiter.launch(20)
  _ = arbiter.open_window(browser, 0, launch)
  arbiter
}

test "a late question goes in front of the progress dialog, and answers for their owner" {
  var arbiter = away_from_progress_dialog()
  expect arbiter.open_dialog(late_dialog, editor, true, none) == held_back(late_dialog)
  expect arbiter.focus() == browser and arbiter.stack() == [editor, dialog, late_dialog, browser]

  expect arbiter.click(editor, 21) == raised(late_dialog)
  expect arbiter.stack() == [browser, editor, dialog, late_dialog]
  expect arbiter.close(late_dialog) == raised(dialog)
}

test "a close or a switch goes back to the dialog that had the keyboard, past a late question" {
  var arbiter = away_from_progress_dialog()
  _ = arbiter.open_dialog(late_dialog, editor, true, none)
  if each(false, true) {
    expect arbiter.close(browser) == raised(dialog)
    expect arbiter.stack() == [editor, late_dialog, dialog]
  } else {
    _ = arbiter.move_to_workspace(editor, 5)
    expect arbiter.switch_workspace(5, 21) == raised(dialog)
    expect arbiter.stack() == [browser, editor, late_dialog, dialog]
  }
}

test "minimizing, moving or lowering goes back to that dialog too" {
  var arbiter = away_from_progress_dialog()
  _ = arbiter.open_dialog(late_dialog, editor, true, none)
  expect arbiter.stack() == [editor, dialog, late_dialog, browser]
  match each("minimize", "move", "lower") {
    "minimize" => expect arbiter.minimize(browser) == flagged(raised(dialog))
    "move" => expect arbiter.move_to_workspace(browser, 1) == raised(dialog)
    else => expect arbiter.lower(browser) == raised(dialog)
  }

  expect arbiter.stack() == [browser, editor, late_dialog, dialog]
}

test "a request for attention doesn't pass to the owner when its dialog closes" {
  var arbiter = away_from_progress_dialog()
  expect arbiter.activate(editor, none) == attention_for(dialog)
  expect arbiter.close(dialog) == restacked and arbiter.stack() == [editor, browser]
}

// Window 2 has arrived behind 1, and has opened the modal dialogs 3 and 4.
fn two_late_dialogs() -> Arbiter {
  var arbiter = launched([editor])
  _ = arbiter.open_window(slow_app, 0, none)
  _ = arbiter.open_dialog(dialog, slow_app, true, none)
  _ = arbiter.open_dialog(other_dialog, slow_app, true, none)
  arbiter
}

test "of two late modal dialogs, the newer answers first, and the older stays held back" {
  var arbiter = two_late_dialogs()
  expect arbiter.stack() == [slow_app, dialog, other_dialog, editor]
  expect arbiter.activate(slow_app, none) == attention_for(other_dialog)
  expect arbiter.click(slow_app, 20) == raised(other_dialog)
  expect arbiter.stack() == [editor, slow_app, dialog, other_dialog]
  expect arbiter.close(other_dialog).focus == :clear
}

test "an older dialog that the user picked answers for its owner" {
  var arbiter = two_late_dialogs()
  for id in [dialog, editor, slow_app] { _ = arbiter.click(id, 20) }
  expect arbiter.focus() == dialog and arbiter.stack() == [editor, slow_app, other_dialog, dialog]
}

test "a hidden dialog passes its owner's dialogs at any depth, and no others" {
  var arbiter = launched([editor])
  _ = arbiter.open_window(slow_app, 5, none)
  _ = arbiter.open_dialog(dialog, slow_app, true, none)
  _ = arbiter.open_dialog(inner_dialog, dialog, true, none)
  expect arbiter.open_dialog(other_dialog, slow_app, false, none) == held_back(other_dialog)
  expect arbiter.focus() == editor
    and arbiter.stack() == [slow_app, dialog, inner_dialog, other_dialog, editor]
  expect arbiter.open_dialog(other_inner_dialog, dialog, false, none)
    == held_back(other_inner_dialog)
  expect arbiter.stack()
    == [slow_app, dialog, inner_dialog, other_inner_dialog, other_dialog, editor]
}

test "a late dialog stays below the sibling that has the keyboard, and that one's dialogs" {
  var arbiter = launched([editor])
  _ = arbiter.open_dialog(dialog, editor, false, none)
  _ = arbiter.open_dialog(other_dialog, editor, true, none)
  launch = arbiter.launch(20)
  arbiter.type_key(21)
  _ = arbiter.open_dialog(inner_dialog, other_dialog, false, launch)
  _ = arbiter.open_dialog(late_dialog, editor, true, launch)
  _ = arbiter.open_dialog(later_dialog, editor, true, launch)
  expect arbiter.focus() == other_dialog
    and arbiter.stack() == [editor, dialog, late_dialog, later_dialog, other_dialog, inner_dialog]
}

test "the focused window's own late dialogs stack in the order that they open" {
  var arbiter = launched([editor])
  launch = Launch { number: 1 }
  arbiter.type_key(20)
  for id in [dialog, other_dialog] { _ = arbiter.open_dialog(id, editor, false, launch) }
  expect arbiter.focus() == editor and arbiter.stack() == [editor, dialog, other_dialog]

  for id in [late_dialog, later_dialog] { _ = arbiter.open_dialog(id, editor, true, launch) }
  expect arbiter.focus() is none
    and arbiter.stack() == [editor, dialog, other_dialog, late_dialog, later_dialog]
  expect arbiter.click(editor, 21) == focused(later_dialog)
}

test "so do the late dialogs of the focused window's dialog" {
  var arbiter = launched([editor])
  arbiter.act_outside(20)
  _ = arbiter.open_dialog(dialog, editor, false, none)
  for id in [inner_dialog, other_inner_dialog] { _ = arbiter.open_dialog(id, dialog, true, none) }
  expect arbiter.focus() == editor
    and arbiter.stack() == [editor, dialog, inner_dialog, other_inner_dialog]
}

test "an owner can have the keyboard below a dialog that isn't modal" {
  var arbiter = launched([editor, browser])
  _ = arbiter.open_dialog(dialog, browser, false, none)
  expect arbiter.click(browser, 20) == focused(browser)
  expect arbiter.stack() == [editor, browser, dialog]
}

test "a dialog needs a new id and an open owner, so it can't own itself" {
  var arbiter = launched([editor, browser])
  expect arbiter.open_dialog(editor, browser, true, none) fails :already_open
  expect arbiter.open_dialog(dialog, dialog, true, none) fails :unknown_owner
  expect arbiter.focus() == browser and arbiter.stack() == [editor, browser]
}

test "an open window comes forward for the link that the user just clicked" {
  var arbiter = launched([editor, browser])
  _ = arbiter.click(editor, 20)
  launch = arbiter.launch(20)
  expect arbiter.activate(browser, launch) == raised(browser)
}

test "an activation that's late or uncalled for only asks for attention" {
  var arbiter = launched([editor, browser])
  launch = arbiter.launch(20)
  arbiter.type_key(21)
  expect arbiter.activate(editor, launch) == attention_for(editor)
  expect arbiter.activate(editor, none) == attention_for(editor)
}

test "a blocked window's request is made for its dialog" {
  var arbiter = launched([editor, browser])
  _ = arbiter.open_dialog(dialog, editor, true, none)
  expect arbiter.activate(editor, none).attention == dialog

  launch = arbiter.launch(20)
  expect arbiter.activate(editor, launch) == raised(dialog)
}

test "the family that's in use may move the keyboard among its own windows" {
  var arbiter = launched([editor, browser])
  _ = arbiter.open_dialog(dialog, browser, false, none)
  expect arbiter.activate(browser, none).focus == :give(browser)
}

test "the window that has the keyboard never asks for attention" {
  var arbiter = launched([editor, browser])
  arbiter.act_outside(20)
  expect arbiter.activate(browser, none) == nothing
}

test "an unknown window can't be activated" {
  var arbiter = launched([editor, browser])
  expect arbiter.activate(unknown, none) fails :unknown_window
}

test "the keyboard goes back to the window that had it last, past a late arrival" {
  var arbiter = launched([editor, browser])
  _ = arbiter.open_window(slow_app, 0, none)
  expect arbiter.close(browser) == raised(editor)
  expect arbiter.stack() == [slow_app, editor]
  expect arbiter.close(editor) == Instructions { ..restacked, focus: :clear }
}

test "the keyboard goes back through every window that has had it" {
  var arbiter = Arbiter.new(0)
  for id in 0..40 {
    launch = arbiter.launch(10)
    _ = arbiter.open_window(WindowId(id), 0, launch)
  }

  for id in reverse 1..40 {
    expect arbiter.close(WindowId(id)) == raised(WindowId(id - 1))
  }
}

test "closing a background window leaves the keyboard alone" {
  var arbiter = launched([editor, browser])
  expect arbiter.close(editor) == restacked
  expect arbiter.close(editor) fails :unknown_window
}

test "a dialog hands the keyboard to its owner, and not to the window before it" {
  var arbiter = launched([editor, browser])
  launch = arbiter.launch(20)
  _ = arbiter.open_dialog(dialog, editor, true, launch)
  if each(false, true) { arbiter.act_outside(21) }
  expect arbiter.close(dialog) == raised(editor)
}

test "a dialog that follows another gets the keyboard, if it opens just after that one closes" {
  var arbiter = launched([editor, browser])
  _ = arbiter.open_dialog(dialog, browser, true, none)
  _ = arbiter.close(dialog)
  expect arbiter.open_dialog(other_dialog, browser, true, none) == raised(other_dialog)
}

test "a dialog hands the keyboard to a waiting sibling only if that has had it" {
  var arbiter = launched([editor, browser])
  _ = arbiter.open_dialog(dialog, browser, true, none)
  arbiter.act_outside(20)
  _ = arbiter.open_dialog(other_dialog, browser, true, none)
  was_picked = each(false, true)
  if was_picked {
    _ = arbiter.click(other_dialog, 21)
    _ = arbiter.click(dialog, 22)
  }

  if each(false, true) { arbiter.type_key(23) } else { arbiter.act_outside(23) }
  if was_picked {
    expect arbiter.close(dialog).focus == :give(other_dialog)
  } else {
    expect arbiter.close(dialog).focus == :clear
  }
}

test "a late dialog doesn't get the keyboard when the window in front of it closes" {
  var arbiter = launched([editor, browser])
  _ = arbiter.open_dialog(dialog, editor, true, none)
  expect arbiter.close(browser).focus == :clear
}

test "a window that only inherited the keyboard can't pass it to a new dialog" {
  var arbiter = launched([editor, browser])
  arbiter.type_key(20)
  _ = arbiter.close(browser)
  expect arbiter.open_dialog(dialog, editor, false, none) == held_back(dialog)
}

test "a family that loses the keyboard and gets it back can't pass it to a new dialog" {
  var arbiter = launched([editor, browser])
  launch = arbiter.launch(20)
  _ = arbiter.close(editor)
  arbiter.type_key(21)
  if each(false, true) {
    _ = arbiter.open_dialog(dialog, browser, true, launch)
    _ = arbiter.close(dialog)
  } else {
    _ = arbiter.move_to_workspace(browser, 1)
    _ = arbiter.move_to_workspace(browser, 0)
  }

  expect arbiter.focus() == browser
  expect arbiter.open_dialog(other_dialog, browser, false, none) == held_back(other_dialog)
}

test "an owner gets the keyboard back when the late dialog that blocked it closes" {
  var arbiter = launched([editor, browser])
  arbiter.act_outside(20)
  _ = arbiter.open_dialog(dialog, browser, true, none)
  expect arbiter.close(dialog) == raised(browser)
}

test "an unrelated window doesn't hand out a free keyboard by closing or moving" {
  var arbiter = launched([editor, browser])
  _ = arbiter.open_window(slow_app, 1, none)

  // The user left the browser for the editor, which is now blocked by a late dialog.
  launch = arbiter.launch(20)
  _ = arbiter.open_dialog(dialog, editor, true, launch)
  arbiter.act_outside(21)
  _ = arbiter.open_dialog(other_dialog, editor, true, none)
  expect arbiter.close(dialog).focus == :clear

  if each(false, true) {
    expect arbiter.close(slow_app) == restacked
  } else {
    expect arbiter.move_to_workspace(slow_app, each(0, 1, 2)) == nothing
  }
}

test "a splash screen that closes doesn't use up its launch" {
  var arbiter = launched([editor, browser])
  launch = arbiter.launch(20)
  _ = arbiter.open_window(splash, 0, launch)
  _ = arbiter.close(splash)
  expect arbiter.open_window(slow_app, 0, launch) == raised(slow_app)
}

test "a window with a reused id doesn't inherit the old one's turn" {
  var arbiter = launched([editor, browser])
  _ = arbiter.close(editor)
  _ = arbiter.open_window(editor, 0, none)
  expect arbiter.close(browser).focus == :clear
}

test "a workspace remembers which window had the keyboard" {
  var arbiter = launched([editor, browser])
  _ = arbiter.click(editor, 20)
  expect arbiter.switch_workspace(1, 21) == Instructions { ..nothing, focus: :clear }
  expect arbiter.switch_workspace(0, 22) == focused(editor)
  expect arbiter.switch_workspace(0, 23) == nothing
}

test "switching workspaces ends a launch, even if the user comes back" {
  var arbiter = launched([editor, browser])
  launch = arbiter.launch(20)
  _ = arbiter.switch_workspace(1, 21)
  _ = arbiter.switch_workspace(0, 22)
  expect arbiter.open_window(slow_app, 0, launch) == held_back(slow_app)
}

test "going to a workspace whose windows are all new focuses the top one, or its dialog" {
  var arbiter = launched([editor, browser])
  _ = arbiter.open_window(mail, 1, none)
  _ = arbiter.open_window(viewer, 1, none)
  _ = arbiter.open_dialog(dialog, viewer, true, none)
  expect arbiter.switch_workspace(1, 20) == raised(dialog)
}

test "going back to a workspace focuses a late dialog that blocks the window last used there" {
  var arbiter = launched([editor, browser])
  _ = arbiter.switch_workspace(1, 20)
  expect arbiter.open_dialog(late_dialog, browser, true, none) == held_back(late_dialog)
  expect arbiter.switch_workspace(0, 21).focus == :give(late_dialog)
}

test "moving a dialog moves its family, and the keyboard stays behind" {
  var arbiter = launched([editor, browser])
  _ = arbiter.open_dialog(dialog, browser, true, none)
  expect arbiter.move_to_workspace(each(dialog, browser), 1) == raised(editor)
  expect [editor, browser, dialog, unknown].map(id => arbiter.workspace_of(id)) == [0, 1, 1, none]
}

test "a window that's moved into view stays behind the one in use" {
  var arbiter = launched([editor, browser])
  _ = arbiter.open_window(slow_app, 1, none)
  expect arbiter.move_to_workspace(slow_app, 0) == nothing
  expect arbiter.stack() == [editor, slow_app, browser]
}

test "moving a window to where it already is changes nothing" {
  var arbiter = launched([editor, browser])
  expect arbiter.move_to_workspace(browser, 0) == nothing
  expect arbiter.move_to_workspace(unknown, 0) fails :unknown_window
}

test "an activation never changes the workspace" {
  var arbiter = launched([editor, browser])
  _ = arbiter.move_to_workspace(editor, 1)
  launch = arbiter.launch(20)
  expect arbiter.activate(editor, launch) == attention_for(editor)
}

test "a family is minimized by any member, and a click on any member restores it" {
  var arbiter = launched([editor, browser])
  _ = arbiter.open_dialog(dialog, browser, true, none)
  expect arbiter.minimize(each(dialog, browser)) == flagged(raised(editor))
  expect arbiter.stack() == [browser, dialog, editor] and minimized(arbiter) == [browser, dialog]
  expect arbiter.minimize(browser) == nothing

  expect arbiter.click(each(dialog, browser), 20) == flagged(raised(dialog))
  expect arbiter.stack() == [editor, browser, dialog] and minimized(arbiter) == []
}

test "only the latest launch restores a family, and its other dialogs open minimized" {
  var arbiter = launched([editor, browser])
  _ = arbiter.minimize(browser)
  late = arbiter.launch(20)
  arbiter.type_key(21)
  expect arbiter.focus() == editor
  expect arbiter.activate(browser, late) == attention_for(browser)
  expect arbiter.activate(browser, none) == attention_for(browser)
  expect arbiter.open_dialog(dialog, browser, true, each(none, some(late)))
    == flagged(held_back(dialog))
  expect arbiter.stack() == [browser, dialog, editor] and minimized(arbiter) == [browser, dialog]

  launch = arbiter.launch(22)
  expect arbiter.activate(browser, launch) == flagged(raised(dialog))
  expect arbiter.stack() == [editor, browser, dialog] and minimized(arbiter) == []
}

test "inheriting and switching pass over a minimized window" {
  var arbiter = launched([editor])
  _ = arbiter.open_window(slow_app, 0, none)
  expect arbiter.minimize(editor) == flagged(Instructions { ..nothing, focus: :clear })
  expect arbiter.stack() == [slow_app, editor]

  _ = arbiter.switch_workspace(1, 20)
  expect arbiter.click(editor, 21) fails :hidden_window
  expect arbiter.switch_workspace(0, 22) == raised(slow_app)
  expect arbiter.close(slow_app) == Instructions { ..restacked, focus: :clear }
  expect minimized(arbiter) == [editor]
  expect arbiter.minimize(unknown) fails :unknown_window
}

test "a minimized main window's dialogs stay minimized when it closes, and come back one by one" {
  var arbiter = launched([editor])
  for id in [dialog, other_dialog] { _ = arbiter.open_dialog(id, editor, false, none) }
  _ = arbiter.minimize(editor)
  expect arbiter.close(editor) == flagged(restacked)
  expect minimized(arbiter) == [dialog, other_dialog] and not arbiter.is_minimized(editor)

  expect arbiter.move_to_workspace(dialog, 1) == nothing
  expect arbiter.switch_workspace(1, 20) == nothing
  expect arbiter.switch_workspace(0, 21) == nothing

  launch = arbiter.launch(22)
  expect arbiter.open_dialog(inner_dialog, other_dialog, false, launch)
    == flagged(raised(inner_dialog))
  expect arbiter.stack() == [dialog, other_dialog, inner_dialog] and minimized(arbiter) == [dialog]
}

test "even the latest launch doesn't restore a family on another workspace" {
  var arbiter = launched([editor, browser])
  _ = arbiter.move_to_workspace(editor, 1)
  expect arbiter.minimize(editor) == flagged(nothing)
  launch = arbiter.launch(20)
  expect arbiter.activate(editor, launch) == attention_for(editor)
  expect arbiter.open_dialog(dialog, editor, false, launch) == flagged(held_back(dialog))
  expect minimized(arbiter) == [editor, dialog] and arbiter.workspace_of(editor) == 1
}

test "a window that inherits from a minimized one can't pass the keyboard to a new dialog" {
  var arbiter = launched([editor, browser])
  arbiter.type_key(20)
  _ = arbiter.minimize(browser)
  expect arbiter.open_dialog(dialog, editor, false, none) == held_back(dialog)
}

test "minimizing hands out a free keyboard only if that family had it last" {
  var arbiter = launched([editor, browser])
  arbiter.type_key(20)
  expect arbiter.open_dialog(late_dialog, browser, true, Launch { number: 2 }).focus == :clear
  if each(false, true) {
    expect arbiter.minimize(late_dialog) == flagged(raised(editor))
    expect arbiter.stack() == [browser, late_dialog, editor]
      and minimized(arbiter) == [browser, late_dialog]
  } else {
    expect arbiter.minimize(editor) == flagged(nothing)
    expect minimized(arbiter) == [editor]
  }
}

test "Show Desktop hides and restores this workspace, but not a window that was minimized itself" {
  var arbiter = launched([editor, browser, mail])
  _ = arbiter.open_window(slow_app, 1, none)
  expect arbiter.minimize(editor) == flagged(nothing)
  expect arbiter.stack() == [editor, browser, slow_app, mail]

  expect arbiter.show_desktop(21) == flagged(Instructions { ..nothing, focus: :clear })
  expect minimized(arbiter) == [editor, browser, mail]
  expect arbiter.show_desktop(22) == flagged(focused(mail))
  expect minimized(arbiter) == [editor]
}

test "Show Desktop ends a launch, and restores what it hid however many presses ago" {
  var arbiter = launched([editor])
  launch = arbiter.launch(20)
  _ = arbiter.show_desktop(21)
  expect arbiter.open_window(slow_app, 0, launch) == held_back(slow_app)
  expect minimized(arbiter) == [editor]

  expect arbiter.show_desktop(22) == flagged(nothing)
  expect minimized(arbiter) == [editor, slow_app]
  expect arbiter.show_desktop(23) == flagged(raised(editor))
  expect arbiter.stack() == [slow_app, editor] and minimized(arbiter) == []
}

test "Show Desktop restores a family where it now is, unless it has been minimized itself since" {
  var arbiter = launched([editor, browser, mail])
  _ = arbiter.show_desktop(21)
  expect arbiter.minimize(mail) == nothing
  expect arbiter.move_to_workspace(editor, 1) == nothing
  expect arbiter.open_dialog(dialog, browser, false, none) == flagged(held_back(dialog))
  expect minimized(arbiter) == [editor, browser, dialog, mail]

  expect arbiter.show_desktop(22) == flagged(raised(browser))
  expect arbiter.stack() == [editor, mail, browser, dialog] and minimized(arbiter) == [editor, mail]

  _ = arbiter.switch_workspace(1, 23)
  expect arbiter.show_desktop(24) == flagged(raised(editor))
  expect arbiter.stack() == [mail, browser, dialog, editor] and minimized(arbiter) == [mail]
}

test "Show Desktop ends a launch even with nothing to do, and minimizing doesn't" {
  var arbiter = Arbiter.new(0)
  late = arbiter.launch(10)
  expect arbiter.show_desktop(11) == nothing
  expect arbiter.open_window(slow_app, 0, late) == held_back(slow_app)

  launch = arbiter.launch(12)
  _ = arbiter.minimize(slow_app)
  expect arbiter.activate(slow_app, launch) == flagged(focused(slow_app))
}

test "restoring a family forgets how it was minimized" {
  var arbiter = launched([editor, browser])
  _ = arbiter.minimize(editor)
  _ = arbiter.click(editor, 20)
  for time in [u64(21), 22] { _ = arbiter.show_desktop(time) }
  expect minimized(arbiter) == [] and arbiter.focus() == editor
}

test "a dialog that outlives its main window comes back whenever that would have" {
  var arbiter = launched([editor, browser])
  _ = arbiter.open_dialog(dialog, browser, true, none)
  _ = arbiter.open_dialog(other_dialog, editor, true, none)
  _ = arbiter.minimize(editor)
  _ = arbiter.show_desktop(20)
  for id in [editor, browser] { _ = arbiter.close(id) }
  expect arbiter.show_desktop(21).focus == :give(dialog)
  expect minimized(arbiter) == [other_dialog]
}

test "the family that Show Desktop gives the keyboard to needs no launch, as after a switch" {
  var arbiter = launched([editor, browser])
  for time in [u64(20), 21] { _ = arbiter.show_desktop(time) }
  expect arbiter.open_dialog(dialog, browser, false, none) == raised(dialog)
}

test "Show Desktop twice gives the keyboard to a late dialog, as a switch does" {
  var arbiter = launched([editor])
  arbiter.type_key(20)
  expect arbiter.open_dialog(late_dialog, editor, true, Launch { number: 1 }).focus == :clear
  expect arbiter.show_desktop(21) == flagged(nothing)
  expect minimized(arbiter) == [editor, late_dialog]
  expect arbiter.show_desktop(22) == flagged(focused(late_dialog))
  expect minimized(arbiter) == []
}

test "lowering the focused window again and again goes round all the applications" {
  var arbiter = launched([editor, browser, mail])
  expect arbiter.lower(mail) == raised(browser) and arbiter.stack() == [mail, editor, browser]
  expect arbiter.lower(browser) == raised(editor) and arbiter.stack() == [browser, mail, editor]
  expect arbiter.lower(editor) == raised(mail) and arbiter.stack() == [editor, browser, mail]
}

test "lowering a background window leaves the keyboard alone" {
  var arbiter = launched([editor, browser, mail])
  expect arbiter.lower(browser) == restacked and arbiter.stack() == [browser, editor, mail]
  expect arbiter.lower(browser) == nothing
  expect arbiter.lower(unknown) fails :unknown_window
}

test "after lowering, the next family's last used window only inherits the keyboard" {
  var arbiter = launched([editor])
  _ = arbiter.open_dialog(dialog, editor, false, none)
  _ = arbiter.click(editor, 20)
  launch = arbiter.launch(21)
  _ = arbiter.open_window(browser, 0, launch)
  _ = arbiter.open_dialog(other_dialog, browser, true, none)
  expect arbiter.lower(browser) == raised(editor)
    and arbiter.stack() == [browser, other_dialog, editor, dialog]
  expect arbiter.open_dialog(late_dialog, editor, false, none) == held_back(late_dialog)
}

test "lowering passes over a held-back window, and the lowered one keeps its turn" {
  var arbiter = launched([editor, browser])
  _ = arbiter.open_window(slow_app, 0, none)
  expect arbiter.lower(browser) == raised(editor) and arbiter.stack() == [browser, slow_app, editor]
  expect arbiter.close(editor) == raised(browser) and arbiter.stack() == [slow_app, browser]
}

test "the round passes over a window if only its closed dialog has had the keyboard" {
  var arbiter = launched([editor, browser])
  _ = arbiter.open_window(slow_app, 0, none)
  _ = arbiter.open_dialog(dialog, slow_app, true, none)
  _ = arbiter.click(slow_app, 20)
  arbiter.type_key(21)
  _ = arbiter.click(editor, 22)
  _ = arbiter.close(dialog)
  expect arbiter.stack() == [browser, slow_app, editor]
  expect arbiter.lower(editor) == raised(browser) and arbiter.stack() == [editor, slow_app, browser]
  expect arbiter.lower(browser) == raised(editor) and arbiter.stack() == [browser, slow_app, editor]
}

test "lowering leaves nobody with the keyboard if the other windows are all held back" {
  var arbiter = launched([editor])
  _ = arbiter.open_window(slow_app, 0, none)
  expect arbiter.lower(editor) == Instructions { ..restacked, focus: :clear }
  expect arbiter.stack() == [editor, slow_app]
  expect arbiter.lower(slow_app) == restacked and arbiter.stack() == [slow_app, editor]
}

test "lowering leaves nobody with the keyboard if the next window waits for a late dialog" {
  var arbiter = launched([editor, browser])
  _ = arbiter.open_dialog(late_dialog, editor, true, none)
  expect arbiter.lower(browser) == Instructions { ..restacked, focus: :clear }
  expect arbiter.stack() == [browser, editor, late_dialog]
}

test "the only visible window isn't lowered, but a hidden or minimized one is" {
  var arbiter = launched([editor, browser])
  _ = arbiter.open_window(slow_app, 1, none)
  _ = arbiter.minimize(editor)
  expect arbiter.lower(browser) == nothing
  expect arbiter.lower(slow_app) == restacked and arbiter.stack() == [slow_app, editor, browser]
  expect arbiter.lower(editor) == restacked and arbiter.stack() == [editor, slow_app, browser]
  expect minimized(arbiter) == [editor] and arbiter.workspace_of(slow_app) == 1

  // The user is still working in it.
  expect arbiter.open_dialog(dialog, browser, false, none) == raised(dialog)
}

test "lowering doesn't end a launch" {
  var arbiter = launched([editor, browser])
  launch = arbiter.launch(20)
  _ = arbiter.lower(browser)
  expect arbiter.open_window(mail, 0, launch) == raised(mail)
    and arbiter.stack() == [browser, editor, mail]
}

test "a lowered dialog stays above its owner, and the keyboard stays in their family" {
  var arbiter = launched([editor, browser])
  for id in [dialog, other_dialog] { _ = arbiter.open_dialog(id, browser, false, none) }
  _ = arbiter.click(browser, 20)
  expect arbiter.lower(other_dialog) == restacked
  expect arbiter.stack() == [editor, browser, other_dialog, dialog]
  expect arbiter.lower(other_dialog) == nothing
}

test "a dialog that takes the keyboard along is lowered with its family, so the round goes on" {
  var arbiter = launched([editor, browser, mail])
  _ = arbiter.open_dialog(dialog, mail, each(false, true), none)
  _ = arbiter.open_dialog(other_dialog, dialog, each(false, true), none)
  expect arbiter.lower(each(dialog, other_dialog)) == raised(browser)
  expect arbiter.stack() == [mail, dialog, other_dialog, editor, browser]
  expect arbiter.lower(browser) == raised(editor)
  expect arbiter.lower(editor) == raised(other_dialog)
}

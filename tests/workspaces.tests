// Opening windows on other workspaces, switching between those, and moving windows to them.

import arbiter { Instructions, Launch, Workspace }
import ./helpers {
  attention_for, browser, cleared, dialog, editor, flagged, focused, held_back, late_dialog,
  launched, mail, minimized, nothing, raised, slow_app, unknown, viewer,
}

test "a window that opens on a hidden workspace only asks for attention" {
  var arbiter = launched([editor, browser])
  launch = arbiter.launch(20)
  expect arbiter.open_window(slow_app, 1, launch) == held_back(slow_app)
}

test "a window and its dialog are on the workspace that it was opened on" (workspace: Workspace) {
  var arbiter = launched([editor, browser])
  _ = arbiter.open_window(slow_app, workspace, none)
  _ = arbiter.open_dialog(dialog, slow_app, false, none)
  expect [editor, slow_app, dialog].map(id => arbiter.workspace_of(id)) == [0, workspace, workspace]
}

test "a workspace remembers which window had the keyboard" {
  var arbiter = launched([editor, browser])
  _ = arbiter.click(editor, 20)
  expect arbiter.switch_workspace(1, 21) == cleared
  expect arbiter.switch_workspace(0, 22) == focused(editor)
  expect arbiter.switch_workspace(0, 23) == nothing
}

test "switching workspaces ends a launch, even if the user comes back" {
  var arbiter = launched([editor, browser])
  launch = arbiter.launch(20)
  _ = arbiter.switch_workspace(1, 21)
  _ = arbiter.switch_workspace(0, 22)
  expect arbiter.open_window(slow_app, 0, launch) == held_back(slow_app)
}

test "going to a workspace whose windows are all new focuses the top one, or its dialog" {
  var arbiter = launched([editor, browser])
  _ = arbiter.open_window(mail, 1, none)
  _ = arbiter.open_window(viewer, 1, none)
  _ = arbiter.open_dialog(dialog, viewer, true, none)
  expect arbiter.switch_workspace(1, 20) == raised(dialog)
}

test "going back to a workspace focuses a late dialog that blocks the window last used there" {
  var arbiter = launched([editor, browser])
  _ = arbiter.switch_workspace(1, 20)
  expect arbiter.open_dialog(late_dialog, browser, true, none) == held_back(late_dialog)
  expect arbiter.switch_workspace(0, 21).focus == :give(late_dialog)
}

test "an activation never changes the workspace" {
  var arbiter = launched([editor, browser])
  _ = arbiter.move_to_workspace(editor, 1)
  launch = arbiter.launch(20)
  expect arbiter.activate(editor, launch) == attention_for(editor)
}

test "moving a dialog moves its family, and the keyboard stays behind" {
  var arbiter = launched([editor, browser])
  _ = arbiter.open_dialog(dialog, browser, true, none)
  expect arbiter.move_to_workspace(each(dialog, browser), 1) == raised(editor)
  expect [editor, browser, dialog, unknown].map(id => arbiter.workspace_of(id)) == [0, 1, 1, none]
}

test "a window that's moved into view stays behind the one in use" {
  var arbiter = launched([editor, browser])
  _ = arbiter.open_window(slow_app, 1, none)
  expect arbiter.move_to_workspace(slow_app, 0) == nothing
  expect arbiter.stack() == [editor, slow_app, browser]
}

test "moving a window to where it already is changes nothing" {
  var arbiter = launched([editor, browser])
  expect arbiter.move_to_workspace(browser, 0) == nothing
  expect arbiter.move_to_workspace(unknown, 0) fails :unknown_window
}

test "a window that has had the keyboard takes it as it moves onto an empty screen" {
  var arbiter = launched([editor])
  expect arbiter.switch_workspace(1, 20) == cleared
  launch = arbiter.launch(21)
  expect arbiter.open_window(browser, 1, launch) == raised(browser)
  expect arbiter.show_desktop(22) == flagged(cleared) and minimized(arbiter) == [browser]
  expect arbiter.move_to_workspace(editor, 1) == raised(editor)
  expect arbiter.stack() == [browser, editor]
}

test "a moved window isn't offered a free keyboard if another visible one had it last" {
  var arbiter = launched([editor, browser])
  arbiter.type_key(20)
  expect arbiter.open_dialog(late_dialog, browser, true, Launch { number: 2 })
    == Instructions { ..held_back(late_dialog), focus: :clear }
  expect arbiter.move_to_workspace(editor, 0) == nothing
}

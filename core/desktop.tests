// Window 1 has the dialogs 11 and 12, and 11 has 111. Windows 2 and 3 are above them all.
fn sample(is_modal: Bool) -> Desktop {
  var desktop = Desktop.new()
  for id in [u64(1), 2, 3] { desktop.add_window(id, 0, in_use: none) }
  desktop.add_dialog(11, 1, is_modal, in_use: none)
  desktop.add_dialog(12, 1, is_modal, in_use: none)
  desktop.add_dialog(111, 11, is_modal, in_use: none)
  desktop
}

test "a dialog is added just above the highest of its owner and that one's dialogs" {
  expect sample(false).stack.ids == [1, 11, 111, 12, 2, 3]
}

test "a dialog follows a raised sibling past other windows, unless that sibling is in use" {
  var desktop = sample(false)
  desktop.raise(111)
  desktop.add_dialog(112, 11, false, in_use: 111)
  expect desktop.stack.ids == [2, 3, 1, 11, 112, 12, 111]

  desktop.add_dialog(113, 11, false, in_use: 1)
  expect desktop.stack.ids == [2, 3, 1, 11, 112, 12, 111, 113]
}

test "a window is added below the whole family that's in use" {
  var desktop = sample(false)
  desktop.add_window(4, 0, in_use: 111)
  expect desktop.stack.ids == [4, 1, 11, 111, 12, 2, 3]
}

test "raising an owner brings its dialogs, in their order" {
  var desktop = sample(false)
  desktop.raise(1)
  expect desktop.stack.ids == [2, 3, 1, 11, 111, 12]
}

test "raising a dialog brings its family, and passes its sibling" {
  var desktop = sample(false)
  desktop.raise(11)
  expect desktop.stack.ids == [2, 3, 1, 12, 11, 111]
}

test "a lowered main window goes to the bottom, with its dialogs in their order" {
  var desktop = sample(each(false, true))
  desktop.raise(11)
  desktop.lower(1)
  expect desktop.stack.ids == [1, 12, 11, 111, 2, 3]
  desktop.lower(3)
  expect desktop.stack.ids == [3, 1, 12, 11, 111, 2]
}

test "a lowered dialog stops just above its owner, and takes only its own dialogs" {
  var desktop = sample(each(false, true))
  desktop.raise(11)
  desktop.lower(111)
  expect desktop.stack.ids == [2, 3, 1, 12, 11, 111]
  desktop.lower(11)
  expect desktop.stack.ids == [2, 3, 1, 11, 111, 12]
}

test "lowering gathers a family that has another's window in its midst" {
  var desktop = sample(false)
  desktop.raise(111)
  desktop.remove(1)
  expect desktop.stack.ids == [2, 3, 11, 12, 111]
  desktop.lower(11)
  expect desktop.stack.ids == [11, 111, 2, 3, 12]
}

test "input goes to the highest dialog that a window is waiting for" {
  var desktop = sample(true)
  expect desktop.input_target(1) == 12
  expect desktop.input_target(11) == 111
  expect desktop.input_target(2) == 2

  desktop.raise(11)
  expect desktop.input_target(1) == 111
}

test "a modal dialog blocks only its own owner" {
  var desktop = sample(false)
  desktop.add_dialog(121, 12, true, in_use: none)
  expect desktop.input_target(12) == 121
  expect desktop.input_target(1) == 1
}

test "a removed dialog's dialogs pass to its owner, and don't begin to block it" {
  var desktop = sample(false)
  desktop.add_dialog(121, 12, true, in_use: none)
  desktop.remove(12)
  expect desktop.windows[121].owner == 1 and desktop.input_target(1) == 1
}

test "an owner that was waiting for a dialog's dialog goes on waiting" {
  var desktop = sample(true)
  desktop.remove(12)
  desktop.remove(11)
  expect desktop.input_target(1) == 111
}

test "a removed main window's dialogs become separate families" {
  var desktop = sample(true)
  desktop.remove(1)
  expect desktop.are_related(11, 111) and not desktop.are_related(11, 12)

  // The id is used again, by a window that has nothing to do with them.
  desktop.add_window(1, 0, in_use: none)
  desktop.raise(111)
  expect desktop.stack.ids == [12, 2, 3, 1, 11, 111]
}

fn Desktop.minimized_ids(self) -> List<WindowId> { @stack.ids.filter(id => @minimized.has(id)) }

test "any member minimizes or restores its whole family, and no other" {
  var desktop = sample(false)
  desktop.minimize_family(each(1, 12, 111))
  desktop.minimize_family(3)
  expect desktop.minimized_ids() == [1, 11, 111, 12, 3]

  desktop.restore_family(each(1, 12, 111))
  expect desktop.minimized_ids() == [3] and desktop.stack.ids == [1, 11, 111, 12, 2, 3]
}

test "a dialog is added minimized if its owner is" {
  var desktop = sample(false)
  desktop.minimize_family(2)
  desktop.add_dialog(21, 2, false, in_use: none)
  desktop.add_dialog(31, 3, false, in_use: none)
  expect desktop.minimized_ids() == [2, 21]
}

test "a removed main window's dialogs stay minimized, and its id doesn't" {
  var desktop = sample(false)
  desktop.minimize_family(1)
  desktop.remove(1)
  desktop.add_window(1, 0, in_use: none)
  expect desktop.minimized_ids() == [11, 111, 12]

  desktop.restore_family(111)
  expect desktop.minimized_ids() == [12]
}

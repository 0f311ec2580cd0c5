// The open windows: who owns which, where they are, and how they stack. It knows nothing about the
// keyboard or the user.
//
// A *family* is a main window with its dialogs, their dialogs, and so on.

import ./stack { Stack, WindowId }

// The compositor's own number for a workspace.
pub type Workspace = u32

pub data Window {
  workspace: Workspace,
  // The main window of its family, which may be itself.
  main: WindowId,
  // This is none for a main window.
  owner: WindowId? = none,
  // A modal dialog blocks its owner.
  is_modal: Bool = false,
}

pub type Desktop { pub readonly windows: Map<WindowId, Window>, pub readonly stack: Stack }

pub fn Desktop.new() -> Desktop { Desktop { windows: Map(), stack: Stack.new() } }

// Tells whether two open windows are of one family.
pub fn Desktop.are_related(self, a: WindowId, b: WindowId) -> Bool {
  @windows[a].main == @windows[b].main
}

// Adds a main window just below the family of `in_use`, so that it doesn't cover what the user is
// working on. If there's no such window, it goes on top.
pub fn Desktop.add_window(edit self, id: WindowId, workspace: Workspace, in_use: WindowId?) {
  if in_use is some(front) {
    @stack.add_below(id, @windows[front].main)
  } else {
    @stack.add_on_top(id)
  }

  @windows[id] = Window { workspace, main: id }
}

// Adds a dialog just above its owner, so that it doesn't cover the owner's other dialogs.
pub fn Desktop.add_dialog(edit self, id: WindowId, owner: WindowId, is_modal: Bool) {
  @stack.add_above(id, owner)
  @windows[id] = Window { ..@windows[owner], owner, is_modal }
}

// Removes a window. Its dialogs pass to its owner, which they block only if it did too. If it has
// no owner, each becomes the main window of a family of its own.
pub fn Desktop.remove(edit self, id: WindowId) {
  removed = @windows[id]
  @stack.remove(id)
  @windows.swap_remove(id)

  // This goes from the bottom up, so that an owner is corrected before its dialogs are.
  for other in @stack.ids {
    var window = @windows[other]
    if window.owner == id {
      window.owner = removed.owner
      window.is_modal = window.is_modal and removed.is_modal
    }

    window.main = if window.owner is some(owner) { @windows[owner].main } else { other }
    @windows[other] = window
  }
}

// Moves a window's whole family to a workspace.
pub fn Desktop.move_family(edit self, id: WindowId, workspace: Workspace) {
  main = @windows[id].main
  for _, edit window in @windows {
    if window.main == main { window.workspace = workspace }
  }
}

// Brings a window's family to the front, and the window and its own dialogs to the front of that.
pub fn Desktop.raise(edit self, id: WindowId) {
  @stack.lift(@with_dialogs(@windows[id].main, only_modal: false))
  @stack.lift(@with_dialogs(id, only_modal: false))
}

// Returns the window that takes input on behalf of this one. That's the window itself, unless it's
// blocked, and otherwise the highest of the dialogs that it's waiting for.
pub fn Desktop.input_target(self, id: WindowId) -> WindowId {
  chain = @with_dialogs(id, only_modal: true)
  @stack.ids.last_where(other => chain.has(other)) else panic("an open window is in the stack")
}

// Returns a window with its dialogs, at any depth. One pass finds them all, since an owner is
// always below its dialogs.
fn Desktop.with_dialogs(self, id: WindowId, only_modal: Bool) -> Set<WindowId> {
  var found = Set.of([id])
  for other in @stack.ids {
    window = @windows[other]
    if window.owner is some(owner) and found.has(owner) and (window.is_modal or not only_modal) {
      found.add(other)
    }
  }

  found
}

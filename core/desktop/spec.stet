// The terms that claims about a desktop are written in. None of this is built.
//
// A name that ends in `_spec` defines what the function without that ending has to return, and that
// function claims so. Keep the two apart, so that one slip can't change both.

part of desktop

// Tells whether a window's `main` is itself if it has no owner, and otherwise its owner's `main`.
spec fn knows_its_main(windows: Map<WindowId, Window>, id: WindowId) -> Bool {
  window = windows.get(id) else return false
  owner = window.owner else return window.main == id and not window.is_modal
  windows.get(window.main) is some(main)
    and main.owner is none
    and windows.get(owner) is some(owning)
    and owning.main == window.main
}

// Tells whether a window has a modal dialog of its own.
pub spec fn Desktop.is_blocked(self, id: WindowId) -> Bool {
  any _, window in @windows { window.is_modal and window.owner == id }
}

pub spec fn Desktop.has_no_dialogs(self, id: WindowId) -> Bool {
  every _, window in @windows { window.owner != id }
}

// Tells whether two windows are open, and of one family.
pub spec fn Desktop.are_related_spec(self, a: WindowId, b: WindowId) -> Bool {
  @windows.get(a) is some(first) and @windows.get(b) is some(second) and first.main == second.main
}

// Tells whether `other` is the window `id`, or one of its dialogs at any depth.
pub spec fn Desktop.owns_spec(self, id: WindowId, other: WindowId) -> Bool {
  @reaches(id, other, only_modal: false)
}

// Tells whether `id` owns `other`, and each dialog on the way is modal.
pub spec fn Desktop.waits_for(self, id: WindowId, other: WindowId) -> Bool {
  @reaches(id, other, only_modal: true)
}

spec fn Desktop.reaches(self, id: WindowId, other: WindowId, only_modal: Bool) -> Bool {
  decreases @stack.ids.find(other) else 0

  other == id
    or (@windows.get(other) is some(window)
      and window.owner is some(owner)
      and (window.is_modal or not only_modal)
      and @reaches(id, owner, only_modal))
}

// Tells whether all that's above a window is its own dialogs, at any depth. An owner is below its
// dialogs, so going from owner to owner has to end at `id`.
pub spec fn Desktop.is_uncovered(self, id: WindowId) -> Bool {
  opaque
  every other, window in @windows {
    if @stack.is_below(id, other) {
      window.owner is some(owner) and (owner == id or @stack.is_below(id, owner))
    }
  }
}

// Tells whether a window's whole family is above every other window.
pub spec fn Desktop.is_in_front(self, id: WindowId) -> Bool {
  opaque
  every a, _ in @windows {
    every b, _ in @windows {
      if @are_related_spec(id, b) and not @are_related_spec(id, a) { @stack.is_below(a, b) }
    }
  }
}

// Tells whether two windows are in the family of `id`, and both or neither are below it.
pub spec fn Desktop.are_on_one_side(self, id: WindowId, a: WindowId, b: WindowId) -> Bool {
  @are_related_spec(id, a)
    and @are_related_spec(id, b)
    and @stack.is_below(a, id) == @stack.is_below(b, id)
}

// Tells whether a new dialog of `owner` has to go above `other`. That's so of the owner and its
// dialogs, but not of `in_use` and its dialogs, unless the new one is among those.
pub spec fn Desktop.is_passed_by_dialog(
  self,
  other: WindowId,
  owner: WindowId,
  in_use: WindowId?,
) -> Bool {
  @owns_spec(owner, other)
    and if in_use is some(front) and @owns_spec(front, other) { @owns_spec(front, owner) }
}

// Tells whether the new dialog `id` is just above the highest of the windows that it has to pass.
pub spec fn is_placed_as_dialog(
  before: Desktop,
  after: Desktop,
  id: WindowId,
  owner: WindowId,
  in_use: WindowId?,
) -> Bool {
  (every other, _ in before.windows {
    if before.is_passed_by_dialog(other, owner, in_use) { after.stack.is_below(other, id) }
  })
    and any other, _ in before.windows {
      before.is_passed_by_dialog(other, owner, in_use) and after.stack.is_just_below(other, id)
    }
}

// Tells whether `id` and its dialogs have gone below every other window, except its owner and
// what's under that. They keep their order, and so do the rest.
pub spec fn is_lowered(before: Desktop, after: Desktop, id: WindowId) -> Bool {
  every a, _ in before.windows {
    every b, _ in before.windows {
      if before.owns_spec(id, a) == before.owns_spec(id, b) {
        after.stack.is_below(a, b) == before.stack.is_below(a, b)
      } else if before.owns_spec(id, b) {
        after.stack.is_below(a, b)
          == (before.windows.get(id)?.owner is some(owner) and not before.stack.is_below(owner, a))
      }
    }
  }
}

// Tells whether `after` is `before` with one more window, and no other change.
pub spec fn is_opened(before: Desktop, after: Desktop, id: WindowId) -> Bool {
  is_added(before.stack, after.stack, id) and every other: WindowId {
    other == id or after.windows.get(other) == before.windows.get(other)
  }
}

// These four let a claim name the desktop that's left, before anything is raised on it.
pub spec fn Desktop.after_removing(self, id: WindowId) -> Desktop {
  var rest = self
  if @windows.has(id) { rest.remove(id) }
  rest
}

pub spec fn Desktop.after_moving(self, id: WindowId, workspace: Workspace) -> Desktop {
  var moved = self
  if @windows.has(id) { moved.move_family(id, workspace) }
  moved
}

pub spec fn Desktop.after_minimizing(self, id: WindowId) -> Desktop {
  var hidden = self
  if @windows.has(id) { hidden.minimize_family(id) }
  hidden
}

pub spec fn Desktop.after_lowering(self, id: WindowId) -> Desktop {
  var lowered = self
  if @windows.has(id) { lowered.lower(id) }
  lowered
}

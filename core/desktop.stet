// The open windows: who owns which, where they are, how they stack, and which are minimized. It
// knows nothing about the keyboard or the user.
//
// A *family* is a main window with its dialogs, their dialogs, and so on.

import ./stack { Stack, WindowId, is_added, keeps_order }

part desktop/spec, desktop/lemmas

// The compositor's own number for a workspace.
pub type Workspace = u32

pub data Window {
  workspace: Workspace,
  // The main window of its family, which may be itself.
  main: WindowId,
  // This is none for a main window.
  owner: WindowId? = none,
  // A modal dialog blocks its owner.
  is_modal: Bool = false,
}

// What minimized a window.
pub type Cause = request | show_desktop

pub type Desktop {
  pub readonly windows: Map<WindowId, Window>,
  pub readonly stack: Stack,
  // This is apart from `windows`, so that an event can tell whether it changed without visiting
  // every window.
  pub readonly minimized: Map<WindowId, Cause>,
}
  // The stack has exactly the open windows.
  claim every id: WindowId { @stack.ids.has(id) == @windows.has(id) }
  // A dialog is above its owner, and on the same workspace.
  claim every id, window in @windows {
    if window.owner is some(owner) {
      @stack.is_below(owner, id)
        and @windows.get(owner) is some(owning)
        and owning.workspace == window.workspace
    }
  }
  // Each window's `main` is the one that its owners lead to.
  claim every id, _ in @windows { knows_its_main(@windows, id) }
  // A main window is the lowest of its family.
  claim every id, window in @windows { window.main == id or @stack.is_below(window.main, id) }
  // Only open windows are minimized, and a family is minimized as one, for one cause.
  claim every id, _ in @minimized { @windows.has(id) }
  claim every id, window in @windows { @minimized.get(id) == @minimized.get(window.main) }

pub fn Desktop.new() -> Desktop {
  Desktop { windows: Map(), stack: Stack.new(), minimized: Map() }
}

// Tells whether two open windows are of one family.
pub fn Desktop.are_related(self, a: WindowId, b: WindowId) -> Bool {
  proved require @windows.has(a) and @windows.has(b)
  claim result == @are_related_spec(a, b)

  @windows[a].main == @windows[b].main
}

// Tells whether `other` is the window `id`, or one of its dialogs at any depth.
pub fn Desktop.owns(self, id: WindowId, other: WindowId) -> Bool {
  proved require @windows.has(id) and @windows.has(other)
  claim result == @owns_spec(id, other)

  @with_dialogs(id).has(other)
}

// Adds a main window just below the family of `in_use`, so that it doesn't cover what the user is
// working on. If there's no such window, it goes on top.
pub fn Desktop.add_window(edit self, id: WindowId, workspace: Workspace, in_use: WindowId?) {
  proved require not @windows.has(id), if in_use is some(front) { @windows.has(front) }
  claim is_opened(old self, self, id)
  claim @windows.get(id) == Window { workspace, main: id } and not @is_blocked(id)
  claim identical(@minimized, old @minimized)
  claim if in_use is some(front) {
    @stack.is_below(id, front) and @stack.is_just_below(id, @windows[front].main)
  } else {
    @stack.is_on_top(id)
  }

  if in_use is some(front) {
    @stack.add_below(id, @windows[front].main)
  } else {
    @stack.add_on_top(id)
  }

  @windows[id] = Window { workspace, main: id }
}

// Adds a dialog just above the highest of its owner and that one's dialogs. If one of those dialogs
// is `in_use`, it's left out with its own, so that what the user is working on isn't covered.
// It's minimized if its owner is.
pub fn Desktop.add_dialog(
  edit self,
  id: WindowId,
  owner: WindowId,
  is_modal: Bool,
  in_use: WindowId?,
) {
  proved require not @windows.has(id) and @windows.has(owner)
  claim is_opened(old self, self, id) and keeps_order(old @stack, @stack)
  claim @windows.get(id) == Window { ..(old @windows)[owner], owner, is_modal }
  claim @has_no_dialogs(id) and not @is_blocked(id)
  claim every other: WindowId {
    @minimized.get(other) == (old @minimized).get(if other == id { owner } else { other })
  }

  claim is_placed_as_dialog(old self, self, id, owner, in_use)
  claim if in_use is some(front) and (old @windows).has(front) and (old self).is_uncovered(front) {
    @is_uncovered(front)
  }

  neighbor = @highest_to_pass(owner, in_use)
  @stack.add_above(id, neighbor)
  @windows[id] = Window { ..@windows[owner], owner, is_modal }
  if @minimized.get(owner) is some(cause) { @minimized[id] = cause }
}

// Returns the highest of the windows that a new dialog of `owner` has to go above.
fn Desktop.highest_to_pass(self, owner: WindowId, in_use: WindowId?) -> WindowId {
  proved require @windows.has(owner)
  claim @windows.has(result) and @is_passed_by_dialog(result, owner, in_use)
  claim every other, _ in @windows {
    if @is_passed_by_dialog(other, owner, in_use) {
      other == result or @stack.is_below(other, result)
    }
  }

  claim result == owner or @stack.is_below(owner, result)
  claim if in_use is some(front) and @windows.has(front) and @is_uncovered(front) {
    @stack.is_below(result, front) or owner == front or @stack.is_below(front, owner)
  } by {
    if in_use is some(front) {
      only_dialogs_cover(self, front, result)
      dialogs_are_above(self, front, owner)
    }
  }

  prove every other, _ in @windows {
    if in_use is some(front) and @owns_spec(owner, other) and @owns_spec(front, other) {
      @owns_spec(front, owner) != (front != owner and @owns_spec(owner, front))
    }
  } by {
    if in_use is some(front) {
      owners_form_a_chain(self, owner, front, other)
      dialogs_are_above(self, front, owner)
      dialogs_are_above(self, owner, front)
    }
  }

  var passed = @with_dialogs(owner)
  if in_use is some(front) and front != owner and passed.has(front) {
    spared = @with_dialogs(front)
    passed.retain(other => not spared.has(other))
  }

  prove passed.has(owner)
  prove every other, _ in @windows {
    passed.has(other) == @is_passed_by_dialog(other, owner, in_use)
  }

  @stack.highest(passed)
}

// Removes a window. Its dialogs pass to its owner, which they block only if it did too. If it has
// no owner, each becomes the main window of a family of its own.
pub fn Desktop.remove(edit self, id: WindowId) {
  proved require @windows.has(id)
  claim is_added(@stack, old @stack, id) and not @windows.has(id)
  claim keeps_order(old @stack, @stack)
  claim every other, window in @windows {
    (old @windows).get(other) is some(earlier)
      and is_handed_down(earlier, window, id, (old @windows)[id])
  }

  claim every other: WindowId {
    other == id or @minimized.get(other) == (old @minimized).get(other)
  }

  // A family may fall apart, but no window joins another.
  claim every other, window in @windows { (old self).are_related_spec(other, window.main) }

  removed = @windows[id]
  @stack.remove(id)
  @windows.swap_remove(id)
  @minimized.swap_remove(id)

  // This goes from the bottom up, so that an owner is corrected before its dialogs are.
  for at, other in @stack.ids {
    invariant every key: WindowId { @windows.has(key) == @stack.ids.has(key) }
    invariant every i in at..@stack.ids.size {
      @windows.get(@stack.ids[i]) == (old @windows).get(@stack.ids[i])
    }

    invariant every i in 0..at {
      is_handed_down((old @windows)[@stack.ids[i]], @windows[@stack.ids[i]], id, removed)
        and knows_its_main(@windows, @stack.ids[i])
    }

    invariant every i in 0..at {
      @windows[@stack.ids[i]].main == @stack.ids[i]
        or @stack.is_below(@windows[@stack.ids[i]].main, @stack.ids[i])
    }

    invariant every i in 0..at {
      (old self).are_related_spec(@stack.ids[i], @windows[@stack.ids[i]].main)
    }

    var window = @windows[other]
    prove window == (old @windows)[other]
    if window.owner == id {
      window.owner = removed.owner
      window.is_modal = window.is_modal and removed.is_modal
    }

    prove if window.owner is some(owner) {
      @stack.is_below(owner, other) and @stack.ids[..at].has(owner)
    }

    prove every i in 0..at {
      @windows[@stack.ids[i]].owner is none
        or (@windows[@stack.ids[i]].owner is some(owner) and @stack.is_below(owner, @stack.ids[i]))
    }

    prove every i in 0..at {
      @stack.ids[i] != other and @windows[@stack.ids[i]].owner != other
    }

    window.main = if window.owner is some(owner) { @windows[owner].main } else { other }
    @windows[other] = window
  }
}

// Tells whether `after` is what `before` should become when the window `id` is removed.
spec fn is_handed_down(before: Window, after: Window, id: WindowId, removed: Window) -> Bool {
  after.workspace == before.workspace
    and (removed.owner is none or after.main == before.main)
    and if before.owner == id {
      after.owner == removed.owner and after.is_modal == (before.is_modal and removed.is_modal)
    } else {
      after.owner == before.owner and after.is_modal == before.is_modal
    }
}

// Moves a window's whole family to a workspace.
pub fn Desktop.move_family(edit self, id: WindowId, workspace: Workspace) {
  proved require @windows.has(id)
  claim @stack == old @stack
  claim every other, window in old @windows {
    @windows.get(other)
      == if (old self).are_related_spec(id, other) {
        Window { ..window, workspace }
      } else {
        window
      }
  }

  main = @windows[id].main
  for _, edit window in @windows {
    if window.main == main { window.workspace = workspace }
  }
}

// Minimizes a window's whole family by request, even if it was minimized already.
pub fn Desktop.minimize_family(edit self, id: WindowId) {
  proved require @windows.has(id)
  claim identical(@windows, old @windows) and @stack == old @stack
  claim every other: WindowId {
    @minimized.get(other)
      == if @are_related_spec(id, other) {
        some(Cause.request)
      } else {
        (old @minimized).get(other)
      }
  }

  main = @windows[id].main
  for other, window in @windows {
    invariant every key: WindowId {
      @minimized.get(key)
        == if @windows.get(key) is some(member) and member.main == main and not _rest.has(key) {
          some(Cause.request)
        } else {
          (old @minimized).get(key)
        }
    }

    if window.main == main { @minimized[other] = :request }
  }
}

// Restores a window's whole family, if it's minimized.
pub fn Desktop.restore_family(edit self, id: WindowId) {
  proved require @windows.has(id)
  claim identical(@windows, old @windows) and @stack == old @stack
  claim every other: WindowId {
    @minimized.get(other)
      == if @are_related_spec(id, other) { none } else { (old @minimized).get(other) }
  }

  claim (old @minimized).has(id) or identical(self, old self)

  if not @minimized.has(id) { return }

  main = @windows[id].main
  @minimized.retain((other, _) => @windows[other].main != main)
}

// Minimizes a workspace's windows for Show Desktop. Those that already are keep their cause.
pub fn Desktop.minimize_workspace(edit self, workspace: Workspace) {
  claim identical(@windows, old @windows) and @stack == old @stack
  claim every id, window in @windows {
    @minimized.get(id)
      == if window.workspace == workspace and not (old @minimized).has(id) {
        some(Cause.show_desktop)
      } else {
        (old @minimized).get(id)
      }
  }

  proof families_share_workspaces(self)
  for id, window in @windows {
    invariant every key: WindowId {
      @minimized.get(key)
        == if @windows.get(key) is some(member)
            and member.workspace == workspace
            and not _rest.has(key)
            and not (old @minimized).has(key) {
              some(Cause.show_desktop)
            } else {
              (old @minimized).get(key)
            }
    }

    if window.workspace == workspace and not @minimized.has(id) { @minimized[id] = :show_desktop }
  }
}

// Restores those of a workspace's windows that Show Desktop minimized.
pub fn Desktop.restore_workspace(edit self, workspace: Workspace) {
  claim identical(@windows, old @windows) and @stack == old @stack
  claim every id, window in @windows {
    @minimized.get(id)
      == if window.workspace == workspace and (old @minimized).get(id) == Cause.show_desktop {
        none
      } else {
        (old @minimized).get(id)
      }
  }

  proof families_share_workspaces(self)
  @minimized.retain((id, cause) => cause != :show_desktop or @windows[id].workspace != workspace)
}

// Brings a window's family to the front, and the window and its own dialogs to the front of that.
pub fn Desktop.raise(edit self, id: WindowId) {
  proved require @windows.has(id)
  claim identical(@windows, old @windows)
  claim every a: WindowId, b: WindowId {
    @are_related_spec(id, a)
      or @are_related_spec(id, b)
      or @stack.is_below(a, b) == (old @stack).is_below(a, b)
  }

  claim @is_in_front(id) and @is_uncovered(id)

  // Two windows change places only if one is lifted with the family or the dialogs, and one isn't.
  claim every a, _ in @windows {
    every b, _ in @windows {
      if @are_related_spec(id, a) == @are_related_spec(id, b)
          and (old self).owns_spec(id, a) == (old self).owns_spec(id, b) {
        @stack.is_below(a, b) == (old @stack).is_below(a, b)
      }
    }
  }

  // So within the family, those that end up below `id` keep their order, and so do the rest.
  claim every a: WindowId, b: WindowId {
    if @are_on_one_side(id, a, b) { @stack.is_below(a, b) == (old @stack).is_below(a, b) }
  }

  @stack.lift(@family(id))

  // What's above a main window is now its family, whose owners all lead back to it.
  prove every other, window in @windows {
    if @windows[id].owner is none and @stack.is_below(id, other) {
      window.owner is some(owner) and @windows[owner].main == id
    }
  }

  prove if @windows[id].owner is none { @is_uncovered(id) }
  if @windows[id].owner is not none {
    dialogs = @with_dialogs(id)
    @stack.lift(dialogs)
    prove every other, _ in @windows { @stack.is_below(other, id) == not dialogs.has(other) }
  }
}

// Sends a window as far back as it can go, with its own dialogs just above it. That's the very
// bottom for a main window, and just above its owner for a dialog.
pub fn Desktop.lower(edit self, id: WindowId) {
  proved require @windows.has(id)
  claim identical(@windows, old @windows) and identical(@minimized, old @minimized)
  claim is_lowered(old self, self, id)
  claim every a: WindowId, b: WindowId {
    if not @are_related_spec(id, a) and not @are_related_spec(id, b) {
      @stack.is_below(a, b) == (old @stack).is_below(a, b)
    }
  }

  claim every a, _ in @windows {
    every b, _ in @windows {
      if @windows[id].owner is none and @are_related_spec(id, a) {
        @stack.is_below(a, b) == (not @are_related_spec(id, b) or (old @stack).is_below(a, b))
      }
    }
  } by {
    main_owns_its_family(old self, id, a)
    main_owns_its_family(old self, id, b)
  }

  claim every front, _ in @windows {
    if (old self).is_uncovered(front) and not (old self).owns_spec(id, front) {
      @is_uncovered(front)
    }
  }

  lowered = @with_dialogs(id)
  floor = @windows[id].owner
  prove every other, window in @windows {
    if lowered.has(other) {
      lowered.has(window.main) or (floor is some(owner) and not @stack.is_below(owner, window.main))
    }
  }

  prove every other, window in @windows {
    if lowered.has(window.main) { lowered.has(other) }
  } by {
    main_owns_its_family(self, id, other)
  }

  @stack.sink(lowered, floor)
  prove every a: WindowId, b: WindowId {
    if (old @stack).is_below(a, b) and (lowered.has(a) or not lowered.has(b)) {
      @stack.is_below(a, b)
    }
  }

  prove every a: WindowId, b: WindowId {
    if @stack.is_below(a, b) and (lowered.has(b) or not lowered.has(a)) {
      (old @stack).is_below(a, b)
    }
  }
}

// Returns the window that takes input on behalf of this one. That's the window itself, unless it's
// blocked, and otherwise the highest of the dialogs that it's waiting for.
pub fn Desktop.input_target(self, id: WindowId) -> WindowId {
  proved require @windows.has(id)
  claim @are_related_spec(id, result) and @windows[result].workspace == @windows[id].workspace
  claim not @is_blocked(result)
  claim @is_blocked(id) or result == id
  claim @waits_for(id, result)
  claim every other, _ in @windows {
    if @stack.is_below(result, other) { not @waits_for(id, other) }
  }

  @stack.highest(@reached_from(id, only_modal: true))
}

fn Desktop.family(self, id: WindowId) -> Set<WindowId> {
  proved require @windows.has(id)
  claim every other: WindowId { result.has(other) == @are_related_spec(id, other) }

  main = @windows[id].main
  Set.of(@stack.ids.filter(other => @windows[other].main == main))
}

// Returns a window with its dialogs, at any depth.
fn Desktop.with_dialogs(self, id: WindowId) -> Set<WindowId> {
  proved require @windows.has(id)

  @reached_from(id, only_modal: false)
}

// Returns the windows that `id` owns, or with `only_modal`, those that it's waiting for. One pass
// up from it finds them all, since an owner is always below its dialogs.
fn Desktop.reached_from(self, id: WindowId, only_modal: Bool) -> Set<WindowId> {
  proved require @windows.has(id)
  claim result.has(id)
  claim every other, _ in @windows { result.has(other) == @reaches(id, other, only_modal) }
  claim every other in result { other == id or @stack.is_below(id, other) }
  claim every other in result {
    @are_related_spec(id, other) and @windows[other].workspace == @windows[id].workspace
  }

  claim every other, window in @windows {
    other == id or result.has(other) == hangs_from(window, result, only_modal)
  }

  claim if only_modal and not @is_blocked(id) {
    every other in result { other == id }
  }

  prove every other in @stack.ids {
    if @reaches(id, other, only_modal) { other == id or @stack.is_below(id, other) }
  } by {
    dialogs_are_above(self, id, other)
  }

  var found = Set.of([id])
  for at in @stack.height(id)..@stack.ids.size {
    invariant found.has(id)
    invariant every i in 0..at {
      found.has(@stack.ids[i]) == @reaches(id, @stack.ids[i], only_modal)
    }

    invariant every member in found { member == id or @stack.is_below(id, member) }
    invariant every member in found {
      @are_related_spec(id, member) and @windows[member].workspace == @windows[id].workspace
    }

    invariant every i in at..@stack.ids.size { @stack.ids[i] == id or not found.has(@stack.ids[i]) }
    invariant every i in 0..at {
      @stack.ids[i] == id
        or found.has(@stack.ids[i]) == hangs_from(@windows[@stack.ids[i]], found, only_modal)
    }

    invariant if only_modal and not @is_blocked(id) {
      every member in found { member == id }
    }

    other = @stack.ids[at]
    window = @windows[other]
    if window.owner is some(owner) and found.has(owner) and (window.is_modal or not only_modal) {
      found.add(other)
    }
  }

  found
}

// Tells whether a window is a dialog of one of `owners`.
spec fn hangs_from(window: Window, owners: Set<WindowId>, only_modal: Bool) -> Bool {
  window.owner is some(owner) and owners.has(owner) and (window.is_modal or not only_modal)
}

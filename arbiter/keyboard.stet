// The steps that reports share: judging a request for the keyboard, giving it, and handing it on.

part of arbiter

// Claims use these three, so each is tied to what a compositor can see.
fn Arbiter.is_open(self, id: WindowId) -> Bool {
  claim result == @stack().has(id)

  @desktop.windows.has(id)
}

// Tells whether a window is on the visible workspace, even if it's minimized.
fn Arbiter.is_here(self, id: WindowId) -> Bool {
  claim result == (@workspace_of(id) == @workspace)

  @desktop.windows.get(id) is some(window) and window.workspace == @workspace
}

fn Arbiter.is_visible(self, id: WindowId) -> Bool {
  claim result == (@workspace_of(id) == @workspace and not @is_minimized(id))

  @is_here(id) and not @is_minimized(id)
}

// Gives a window the keyboard if it deserves it. If not, returns the window that should ask for
// attention.
fn Arbiter.answer_request(edit self, id: WindowId, is_deserved: Bool) -> WindowId? {
  proved require @is_open(id), if is_deserved { @is_here(id) }
  claim if is_deserved {
    is_focused_for(old self, self, id)
      and restores_family(old self, self, id)
      and @is_working
      and result is none
  } else {
    identical(self, old self)
  }

  claim if @focused is some(target) and @focused != old @focused { @desktop.is_in_front(target) }
  claim keeps_bystanders_in_order(old self, self) and keeps_family_in_order(old self, self)
  claim if not (old @desktop).is_blocked(id) {
    if is_deserved {
      @focused == id
    } else {
      result == if @focused == id { none } else { some(id) }
    }
  }

  if is_deserved {
    @give_keyboard(id)
    return none
  }

  target = @desktop.input_target(id)
  if @focused == target { none } else { target }
}

// Judges a request for the keyboard, for `id` or for a new dialog of it.
fn Arbiter.deserves_keyboard(self, id: WindowId, launch: Launch?) -> Bool {
  claim result == @deserves_keyboard_spec(id, launch)

  if not @is_here(id) { return false }
  if launch is not none { return @actions.is_latest_launch(launch) }

  // A dialog that was held back is in the family too, but the user hasn't chosen it.
  focused = @focused else return false
  @is_working
    and @desktop.are_related(id, focused)
    and (@used.has(id) or @desktop.owns(id, focused))
}

fn Arbiter.is_in_focused_family(self, id: WindowId) -> Bool {
  proved require @is_open(id)

  @focused is some(focused) and @desktop.are_related(id, focused)
}

// Tells whether a window is in the visible family that has the keyboard, or had it last.
fn Arbiter.is_in_latest_family(self, id: WindowId) -> Bool {
  proved require @is_open(id)
  claim result == @is_in_latest_family_spec(id)

  @last_used() is some(latest) and @desktop.are_related(id, latest)
}

// Gives the keyboard to a window, or to the dialog that blocks it. That's restored and raised too,
// so that typing never goes to a window that's minimized, or that another family covers.
fn Arbiter.give_keyboard(edit self, id: WindowId) {
  proved require @is_here(id)
  claim is_focused_for(old self, self, id) and restores_family(old self, self, id) and @is_working
  claim (old self).is_minimized(id) or keeps_minimized(old self, self)
  claim @focused is some(target)
    and (old @desktop).are_related_spec(id, target)
    and @desktop.is_in_front(target)
  claim without(@used, @focused) == without(old @used, @focused)
  claim keeps_bystanders_in_order(old self, self) and keeps_family_in_order(old self, self)

  target = @desktop.input_target(id)
  @desktop.restore_family(target)
  @desktop.raise(target)
  @focused = target
  @is_working = true
  @used.retain(other => other != target)
  @used.push(target)
}

// Gives the keyboard to the visible window that had it last, or else to the top one, as the user
// has just brought these windows into view.
fn Arbiter.arrive(edit self) {
  proved require @focused is none and not @is_working
  claim has_arrived(old self, self) and keeps_minimized(old self, self)
  claim @is_working == (@focused is not none)
  claim if @focused is some(id) { @desktop.is_in_front(id) }
  claim without(@used, @focused) == without(old @used, @focused)
  claim keeps_bystanders_in_order(old self, self) and keeps_family_in_order(old self, self)

  chosen = @last_used() else @top_visible()
  if chosen is some(id) { @give_keyboard(id) }
}

// If nobody has the keyboard, gives it back to a window. The user didn't ask for that, so it never
// goes to one that hasn't had it before, or a late arrival would get the typing after all.
// With `keeps_working`, the user is still working in the candidate's family, so the candidate
// needn't have had it. A dialog that blocks the candidate still has to.
fn Arbiter.fall_back(edit self, candidate: WindowId?, keeps_working: Bool = false) {
  proved require if candidate is some(id) { @is_visible(id) }
  claim keeps_minimized(old self, self)
  claim @focused
    == if old @focused is not none {
      old @focused
    } else if keeps_working and candidate is some(id) and not (old @desktop).is_blocked(id) {
      candidate
    } else {
      heir_of(old @desktop, old @used, candidate)
    }

  claim if @focused == old @focused {
    identical(self, old self)
  } else {
    @is_working == keeps_working
  }

  claim if @focused is some(heir) and @focused != old @focused {
    ((old @used).has(heir) or (keeps_working and candidate == heir))
      and @desktop.is_in_front(heir)
      and candidate is some(id)
      and @are_related_spec(id, heir)
  }

  claim without(@used, @focused) == without(old @used, @focused)
  claim keeps_bystanders_in_order(old self, self) and keeps_family_in_order(old self, self)

  if @focused is not none { return }
  id = candidate else return
  heir = @desktop.input_target(id)
  if (keeps_working and heir == id) or @used.has(heir) {
    @give_keyboard(id)
    @is_working = keeps_working
  }
}

fn Arbiter.last_used(self) -> WindowId? {
  claim result == @last_visible(@used)

  @used.last_where(id => @is_visible(id))
}

fn Arbiter.top_visible(self) -> WindowId? {
  claim result == @last_visible(@stack())

  @desktop.stack.ids.last_where(id => @is_visible(id))
}

// Sends a window's whole family to the bottom of the stack, and leaves nobody with the keyboard.
fn Arbiter.send_to_back(edit self, id: WindowId) {
  proved require @is_open(id)
  claim is_sent_to_back(old self, self, id) and keeps_strangers_in_order(old self, self, id)

  @focused = none
  @desktop.lower(@desktop.windows[id].main)
}

// Tells whether `other` is visible, and isn't in the family of `id`.
fn Arbiter.is_visible_stranger(self, id: WindowId, other: WindowId) -> Bool {
  proved require @is_open(id)
  claim result == (@is_visible(other) and not @are_related_spec(id, other))

  @is_visible(other) and not @desktop.are_related(id, other)
}

// Returns the window that's offered the keyboard when the family of `id` is lowered. The stack
// picks its family, since going by turns would bounce between two applications.
fn Arbiter.next_in_round(self, id: WindowId) -> WindowId? {
  proved require @is_open(id)
  claim result == @next_in_round_spec(id)
  claim if result is some(next) { @is_visible(next) and not @are_related_spec(id, next) }

  proof desktop.families_share_workspaces(@desktop)
  used = Set.of(@used)  // Searching the list for each held-back window would be quadratic.
  highest = try @stack().last_where(other => used.has(other) and @is_visible_stranger(id, other))
  @used.last_where(other => @desktop.are_related(highest, other))
}

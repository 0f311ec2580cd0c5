// The terms that the arbiter's claims are written in. None of this is built.
//
// A name that ends in `_spec` defines what the function without that ending has to return, and that
// function claims so. Keep the two apart, so that one slip can't change both.

part of arbiter

// Tells whether a window stayed open, and is unrelated to the one that now has the keyboard.
spec fn is_bystander(before: Arbiter, after: Arbiter, id: WindowId) -> Bool {
  before.desktop.windows.has(id)
    and after.desktop.windows.has(id)
    and not (after.focused is some(focused) and after.desktop.are_related_spec(focused, id))
}

spec fn keeps_bystanders_in_order(before: Arbiter, after: Arbiter) -> Bool {
  every a: WindowId, b: WindowId {
    if is_bystander(before, after, a) and is_bystander(before, after, b) {
      after.desktop.stack.is_below(a, b) == before.desktop.stack.is_below(a, b)
    }
  }
}

spec fn keeps_family_in_order(before: Arbiter, after: Arbiter) -> Bool {
  every a: WindowId, b: WindowId {
    if after.focused is some(focused) and after.desktop.are_on_one_side(focused, a, b) {
      not (before.desktop.stack.is_below(a, b) and after.desktop.stack.is_below(b, a))
    }
  }
}

spec fn keeps_families_apart(before: Desktop, after: Desktop) -> Bool {
  every a, _ in before.windows {
    every b, _ in before.windows {
      if after.are_related_spec(a, b) { before.are_related_spec(a, b) }
    }
  }
}

// Tells whether a compositor that was in step with `before` is in step with `after`, once it has
// followed the instructions, and was told nothing that it knew.
spec fn are_complete(instructions: Instructions, before: Arbiter, after: Arbiter) -> Bool {
  instructions.restack == (after.stack() != before.stack())
    and instructions.minimized_changed
      == (any id: WindowId { after.is_minimized(id) != before.is_minimized(id) })
    and match instructions.focus {
      :keep => after.focus() == before.focus()
      :give(id) => after.focus() == id and before.focus() != id
      :clear => after.focus() is none and before.focus() is not none
    }
}

// Tells whether the screen and the keyboard are as they were.
spec fn looks_the_same(before: Arbiter, after: Arbiter) -> Bool {
  identical(after.desktop, before.desktop)
    and after.workspace == before.workspace
    and after.focused == before.focused
}

// Tells whether every window but `id` is open and on a workspace just as it was.
spec fn leaves_others_in_place(before: Arbiter, after: Arbiter, id: WindowId) -> Bool {
  every other: WindowId {
    other == id or after.workspace_of(other) == before.workspace_of(other)
  }
}

// Returns what minimized a window, or none if it isn't minimized.
spec fn Arbiter.cause_of(self, id: WindowId) -> Cause? { @desktop.minimized.get(id) }

spec fn keeps_minimized(before: Arbiter, after: Arbiter) -> Bool {
  identical(after.desktop.minimized, before.desktop.minimized)
}

// Tells whether the family of `id` isn't minimized now, and every other window is as it was.
spec fn restores_family(before: Arbiter, after: Arbiter, id: WindowId) -> Bool {
  every other: WindowId {
    after.cause_of(other)
      == if after.are_related_spec(id, other) { none } else { before.cause_of(other) }
  }
}

// Tells whether the user did something at `time`, which ended every launch.
spec fn has_acted(before: Arbiter, after: Arbiter, time: Time) -> Bool {
  after.actions.latest_launch is none
    and after.actions.latest_time == max(before.actions.latest_time, time)
}

// Tells whether a request for the keyboard, for `id` or for a new dialog of it, deserves it.
spec fn Arbiter.deserves_keyboard_spec(self, id: WindowId, launch: Launch?) -> Bool {
  @workspace_of(id) == @workspace
    and if launch is none {
      @is_working_in(id) and not @is_held_back(id)
    } else {
      @is_latest_launch_spec(launch)
    }
}

// Tells whether the keyboard went to a window, or to the dialog that was blocking it, and their
// family came forward.
spec fn is_focused_for(before: Arbiter, after: Arbiter, id: WindowId) -> Bool {
  before.is_open(id)
    and after.focused == before.desktop.input_target(id)
    and after.desktop.is_in_front(id)
}

// Tells whether the keyboard went to the window now visible that had it last, or else to the top
// one. With no such window, nobody has it.
spec fn has_arrived(before: Arbiter, after: Arbiter) -> Bool {
  if (after.last_visible(before.used) else after.last_visible(before.stack())) is some(id) {
    is_focused_for(before, after, id)
  } else {
    after.focused is none and after.stack() == before.stack()
  }
}

spec fn without(ids: [WindowId], left_out: WindowId?) -> [WindowId] {
  ids.filter(id => left_out != id)
}

// Returns the last window of a list that's open and on the screen.
spec fn Arbiter.last_visible(self, ids: [WindowId]) -> WindowId? {
  last_on(@desktop.windows, @desktop.minimized, @workspace, ids)
}

spec fn last_on(
  windows: Map<WindowId, Window>,
  minimized: Map<WindowId, Cause>,
  workspace: Workspace,
  ids: [WindowId],
) -> WindowId? {
  ids.last_where(
    id => windows.get(id) is some(window)
      and window.workspace == workspace
      and not minimized.has(id)
  )
}

// Returns who inherits a keyboard that's offered to `candidate`. That's the window itself or the
// dialog that it's waiting for, but only if that has had the keyboard before.
spec fn heir_of(desktop: Desktop, used: [WindowId], candidate: WindowId?) -> WindowId? {
  id = try candidate
  if desktop.windows.has(id) and used.has(desktop.input_target(id)) {
    desktop.input_target(id)
  } else {
    none
  }
}

// Tells whether `id` is in the family of the visible window that has the keyboard, or had it last.
spec fn Arbiter.is_in_latest_family_spec(self, id: WindowId) -> Bool {
  @last_visible(@used) is some(latest) and @desktop.are_related_spec(id, latest)
}

// Returns the window that had the keyboard last, in the family of the highest visible window that
// has had it and is unrelated to `id`.
spec fn Arbiter.next_in_round_spec(self, id: WindowId) -> WindowId? {
  highest = try @stack().last_where(
    other => @used.has(other) and @is_visible(other) and not @are_related_spec(id, other)
  )

  @used.last_where(other => @are_related_spec(highest, other))
}

// Tells whether the family of `id` is below every other window, in the order that it had.
spec fn is_sent_to_back(before: Arbiter, after: Arbiter, id: WindowId) -> Bool {
  every a, _ in before.desktop.windows {
    every b, _ in before.desktop.windows {
      if before.are_related_spec(id, a) {
        after.desktop.stack.is_below(a, b)
          == (not before.are_related_spec(id, b) or before.desktop.stack.is_below(a, b))
      }
    }
  }
}

// Tells whether the windows outside the family of `id` are in the order that they had.
spec fn keeps_strangers_in_order(before: Arbiter, after: Arbiter, id: WindowId) -> Bool {
  every a: WindowId, b: WindowId {
    if not after.are_related_spec(id, a) and not after.are_related_spec(id, b) {
      after.desktop.stack.is_below(a, b) == before.desktop.stack.is_below(a, b)
    }
  }
}

// Those that are `internal` let proved.stet speak of the private state.
internal spec fn Arbiter.are_related_spec(self, a: WindowId, b: WindowId) -> Bool {
  @desktop.are_related_spec(a, b)
}

internal spec fn Arbiter.has_had_keyboard(self, id: WindowId) -> Bool { @used.has(id) }
internal spec fn Arbiter.latest_launch(self) -> Launch? { @actions.latest_launch }
internal spec fn Arbiter.launch_count(self) -> Int { @actions.launch_count }

// Tells whether a request names a launch, and that launch is the user's latest action.
internal spec fn Arbiter.is_latest_launch_spec(self, launch: Launch?) -> Bool {
  launch is not none and launch == @actions.latest_launch
}

// Tells whether a window has never had the keyboard, and none of its dialogs has it, at any depth.
internal spec fn Arbiter.is_held_back(self, id: WindowId) -> Bool {
  not @used.has(id) and not (@focused is some(focused) and @desktop.owns_spec(id, focused))
}

// Tells whether the user is working in the family of `id`.
internal spec fn Arbiter.is_working_in(self, id: WindowId) -> Bool {
  @is_working and @focused is some(focused) and @desktop.are_related_spec(id, focused)
}

spec fn works_nowhere_new(before: Arbiter, after: Arbiter) -> Bool {
  every id: WindowId {
    if after.is_working_in(id) { before.is_working_in(id) }
  }
}

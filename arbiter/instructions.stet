// Works out what to tell the compositor, from the state before and after a report.

part of arbiter

// What the compositor was last told.
type Snapshot { focused: WindowId?, stack: List<WindowId>, minimized: Map<WindowId, Cause> }

fn Arbiter.snapshot(self) -> Snapshot {
  Snapshot { focused: @focused, stack: @desktop.stack.ids, minimized: @desktop.minimized }
}

// Instructions are worked out from the state, so that no event can forget one.
fn Arbiter.changes_since(self, before: Snapshot, attention: WindowId? = none) -> Instructions {
  focus: FocusChange = match @focused {
    _ if @focused == before.focused => :keep
    some(id) => :give(id)
    none => :clear
  }

  minimized_changed = differ_in_windows(before.minimized, @desktop.minimized)
  Instructions { focus, restack: @desktop.stack.ids != before.stack, attention, minimized_changed }
}

// A change of cause is nothing to the compositor, so this compares only the windows.
fn differ_in_windows(a: Map<WindowId, Cause>, b: Map<WindowId, Cause>) -> Bool {
  claim result == any id: WindowId { a.has(id) != b.has(id) }

  a.any((id, _) => not b.has(id)) or b.any((id, _) => not a.has(id))
}

// Claims about several calls in a row, which are made as a compositor would make them.

import ./arbiter { Arbiter, Launch, Time, WindowId, Workspace }

// The user launches a slow application and types a password elsewhere. Whatever the times are, and
// however the application then arrives, the password's next key goes to the same window or to none.
pub fn slow_application_arrives(
  edit seat: Arbiter,
  launched_at: Time,
  typed_at: Time,
  window: WindowId,
  workspace: Workspace,
  dialog: WindowId,
  owner: WindowId,
  is_modal: Bool,
) {
  claim seat.focus() == (old seat).focus()
    or (seat.focus() is none and is_modal and (old seat).focus() == owner)

  launch = seat.launch(launched_at)
  seat.type_key(typed_at)

  _ = seat.open_window(window, workspace, launch)
  _ = seat.activate(window, launch)
  _ = seat.open_dialog(dialog, owner, is_modal, launch)
}

// Any call that changes an arbiter.
pub type Report =
  | launch(Time)
  | type_key(Time)
  | act_outside(Time)
  | click(WindowId, Time)
  | switch_workspace(Workspace, Time)
  | open_window(WindowId, Workspace, Launch?)
  | open_dialog(WindowId, WindowId, Bool, Launch?)
  | activate(WindowId, Launch?)
  | close(WindowId)
  | move_to_workspace(WindowId, Workspace)
  | minimize(WindowId)
  | show_desktop(Time)
  | lower(WindowId)

// An arbiter, and the windows that the user's latest action chose. The arbiter keeps no such list.
// It's worked out from the reports, so it can't share a slip in the arbiter's `is_working`.
pub type Session { seat: Arbiter, chosen: ProofOnly<List<WindowId>> }
  claim every id: WindowId {
    if @seat.is_working_in(id) { @chosen.has(id) }
  }

pub fn Session.new(workspace: Workspace) -> Session {
  Session { seat: Arbiter.new(workspace), chosen: proof_only([]) }
}

pub fn Session.take_in(edit self, report: Report) {
  // Whatever has happened so far, the keyboard only goes to a window that the user chose, or, at a
  // close, a move, a minimizing or a lowering, back to one that has had it.
  claim if @seat.focus() is some(id) and @seat.focus() != (old @seat).focus() {
    @chosen.has(id)
      or (report is :close(_) | :move_to_workspace(_, _) | :minimize(_) | :lower(_)
        and (old @seat).has_had_keyboard(id))
  }

  // A late arrival may be in the chosen family too. Until the user picks it or launches it again,
  // the keyboard goes neither to it nor to a dialog that it opens.
  claim if @seat.focus() is some(id) and @seat.focus() != (old @seat).focus() {
    match report {
      :click(_, _) | :switch_workspace(_, _) | :show_desktop(_) => true
      :open_window(_, _, launch) | :open_dialog(_, _, _, launch) | :activate(_, launch)
        if (old @seat).is_latest_launch_spec(launch) => true
      :open_dialog(_, owner, _, _) => not (old @seat).is_held_back(owner)
      else => not (old @seat).is_held_back(id)
    }
  }

  // The keyboard is never in a minimized window.
  claim if @seat.focus() is some(id) { not @seat.is_minimized(id) }

  // A minimized window comes back only by Show Desktop, or by a click or the latest launch in its
  // own family.
  claim every id: WindowId {
    if (old @seat).is_minimized(id) and @seat.stack().has(id) and not @seat.is_minimized(id) {
      match report {
        :show_desktop(_) => true
        :click(clicked, _) => (old @seat).are_related_spec(id, clicked)
        :open_dialog(_, named, _, launch) | :activate(named, launch) =>
          (old @seat).is_latest_launch_spec(launch) and (old @seat).are_related_spec(id, named)
        else => false
      }
    }
  }

  // This is why a request that names no launch never restores a window.
  prove every id: WindowId {
    if @seat.is_minimized(id) { not @seat.is_working_in(id) }
  }

  send(edit @seat, report) catch _ {
    if report is :click(_, _) { @chosen = proof_only([]) }
    return
  }

  @chosen = proof_only(chosen_after(report, @chosen, old @seat, @seat))
}

// Returns the windows that the user has chosen, after a report that wasn't refused.
spec fn chosen_after(
  report: Report,
  chosen: [WindowId],
  before: Arbiter,
  after: Arbiter,
) -> [WindowId] {
  match report {
    // Each action replaces the last. A launch that's reported too late isn't the latest.
    :type_key(_) | :switch_workspace(_, _) | :show_desktop(_) => family(after, after.focus())
    :click(id, _) => family(after, id)
    :act_outside(_) => []
    :launch(_) => if after.latest_launch() == before.latest_launch() { chosen } else { [] }
    // An application can add to the choice only by the launch that the user is waiting for, or by
    // opening a dialog on a window that's chosen already.
    :open_window(id, _, launch) | :open_dialog(id, _, _, launch) | :activate(id, launch)
      if before.is_latest_launch_spec(launch) => chosen + family(after, id)
    :open_dialog(id, owner, _, _) => if chosen.has(owner) { chosen + [id] } else { chosen }
    :open_window(_, _, _) | :activate(_, _) | :move_to_workspace(_, _) | :minimize(_) | :lower(_) =>
      chosen
    // A later window with the same id is a stranger.
    :close(id) => chosen.filter(other => other != id)
  }
}

spec fn family(seat: Arbiter, member: WindowId?) -> [WindowId] {
  claim every id: WindowId {
    result.has(id) == (member is some(known) and seat.are_related_spec(id, known))
  }

  seat.stack().filter(id => member is some(known) and seat.are_related_spec(id, known))
}

// A compositor that outlives its arbiters, through any number of recoveries.
pub type Compositor {
  seat: Arbiter,
  last_launch: Launch?,
  // Every launch that it has been given, and those of them from before its latest recovery.
  launches: ProofOnly<List<Launch>>,
  old_launches: ProofOnly<List<Launch>>,
}
  claim @seat.launch_count() == (@last_launch?.number else 0)
  claim every launch in @launches { launch.number <= @seat.launch_count() }
  claim every launch in @old_launches { @launches.has(launch) and @seat.latest_launch() != launch }

pub fn Compositor.new(workspace: Workspace) -> Compositor {
  Compositor {
    seat: Arbiter.new(workspace),
    last_launch: none,
    launches: proof_only([]),
    old_launches: proof_only([]),
  }
}

// Replaces the arbiter without reading it, since it may be lost. The rest of a recovery is reports.
pub fn Compositor.recover(edit self, workspace: Workspace, now: Time) {
  claim @old_launches == old @launches

  @seat = Arbiter.new_after(workspace, @last_launch, now)
  @old_launches = proof_only(@launches)
}

pub fn Compositor.take_in(edit self, report: Report) {
  // A launch from before a recovery never gets the keyboard, or brings back a minimized window. At
  // most, its modal dialog blocks the focused window, as any late one can.
  claim if launch_named_by(report) is some(launch) and @old_launches.has(launch) {
    (@seat.focus() == (old @seat).focus()
        or (@seat.focus() is none
          and report is :open_dialog(_, owner, true, _)
          and (old @seat).focus() == owner))
      and every id: WindowId {
        if (old @seat).is_minimized(id) { @seat.is_minimized(id) }
      }
  }

  if report is :launch(time) {
    launch = @seat.launch(time)
    @last_launch = launch
    @launches = proof_only(@launches + [launch])
  } else {
    send(edit @seat, report) catch _ {}
  }
}

spec fn launch_named_by(report: Report) -> Launch? {
  match report {
    :open_window(_, _, launch) | :open_dialog(_, _, _, launch) | :activate(_, launch) => launch
    else => none
  }
}

fn send(edit seat: Arbiter, report: Report) {
  claim if fails {
    seat.focus() == (old seat).focus() and every id: WindowId {
      if seat.is_working_in(id) { (old seat).is_working_in(id) and report is not :click(_, _) }
    }
  }

  match report {
    :launch(time) => _ = seat.launch(time)
    :type_key(time) => seat.type_key(time)
    :act_outside(time) => seat.act_outside(time)
    :click(id, time) => _ = seat.click(id, time)
    :switch_workspace(workspace, time) => _ = seat.switch_workspace(workspace, time)
    :open_window(id, workspace, launch) => _ = seat.open_window(id, workspace, launch)
    :open_dialog(id, owner, is_modal, launch) => _ = seat.open_dialog(id, owner, is_modal, launch)
    :activate(id, launch) => _ = seat.activate(id, launch)
    :close(id) => _ = seat.close(id)
    :move_to_workspace(id, workspace) => _ = seat.move_to_workspace(id, workspace)
    :minimize(id) => _ = seat.minimize(id)
    :show_desktop(time) => _ = seat.show_desktop(time)
    :lower(id) => _ = seat.lower(id)
  }
}

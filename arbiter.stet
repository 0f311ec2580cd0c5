// Decides which window gets the keyboard, and how windows stack. The compositor keeps the display
// and the input, reports what happens, and carries out the instructions that it gets back.
//
// This file has the state and the calls. A call states its claims, and ends with the few lines that
// it runs. The steps that calls share, and the terms that claims use, are in arbiter/.

pub module

// A panic would end the compositor, and every application with it.
must only panic explicitly

import ./core/actions { Actions }
import ./core/desktop { Cause, Desktop, Window }
import ./core/stack { keeps_order }

part arbiter/keyboard, arbiter/instructions, arbiter/spec, arbiter/lemmas

pub type WindowId = stack.WindowId
pub type Workspace = desktop.Workspace
pub type Time = actions.Time
pub type Launch = actions.Launch

// What to do with the keyboard: leave it, give it to a window, or let no window have it.
pub type FocusChange = keep | give(WindowId) | clear

// What the compositor has to do after an event.
pub data Instructions {
  focus: FocusChange,
  // Whether the stack has changed. If so, read it again.
  restack: Bool,
  // A window that was refused the keyboard, and should be marked as wanting attention.
  attention: WindowId?,
  // Whether the set of minimized windows has changed. If so, ask again which are.
  minimized_changed: Bool = false,
}

// Why a report was refused.
pub type Problem = unknown_window | unknown_owner | hidden_window | already_open

// One user's windows and keyboard.
pub type Arbiter {
  desktop: Desktop,
  actions: Actions,
  // The workspace that's on the screen.
  workspace: Workspace,
  focused: WindowId? = none,
  // Whether the user's latest action was in the family that has the keyboard, or brought it there,
  // and the keyboard hasn't left that family since. It means nothing while nobody has the keyboard.
  is_working: Bool = false,
  // The open windows that have had the keyboard, with the latest last.
  used: List<WindowId> = [],
}
  // The window with the keyboard is visible, and isn't blocked by a dialog.
  claim if @focused is some(id) {
    @desktop.windows.get(id) is some(window)
      and window.workspace == @workspace
      and not @desktop.minimized.has(id)
      and not @desktop.is_blocked(id)
  }
  // Typing never goes to a window that's covered, except by its own dialogs.
  claim if @focused is some(id) { @desktop.is_uncovered(id) }
  // A window that gets the keyboard brings its whole family forward.
  claim every pub method {
    if @focused is some(id) and @focused != old @focused { @desktop.is_in_front(id) }
  }
  // A window counts as used only once it has had the keyboard, and only while it's open.
  claim every id in @used { @desktop.windows.has(id) }
  claim every pub method {
    every id in @used { (old @used).has(id) or @focused == id }
  }
  // The window with the keyboard is the latest used. The rest keep their turns until they close.
  claim if @focused is some(id) { @used.last() == id }
  claim every pub method except [close] { without(@used, @focused) == without(old @used, @focused) }
  // Once a launch is over, nothing brings it back.
  claim every pub method {
    every launch: Launch {
      if (old @actions).is_over(launch) { @actions.is_over(launch) }
    }
  }
  // No window is forgotten, or loses its owner or its modality, until one closes.
  claim every pub method except [close] {
    every id, earlier in old @desktop.windows {
      @desktop.windows.get(id) is some(window)
        and window.owner == earlier.owner
        and window.is_modal == earlier.is_modal
    }
  }
  // Two windows that were unrelated never become one family.
  claim every pub method { keeps_families_apart(old @desktop, @desktop) }
  // No window appears, or changes its workspace, unless the compositor reports that.
  claim every pub method except [open_window, open_dialog, close, move_to_workspace] {
    identical(@desktop.windows, old @desktop.windows)
  }
  // A window and its dialogs are minimized together, and come back together.
  claim every id, window in @desktop.windows {
    if window.owner is some(owner) { @desktop.minimized.has(id) == @desktop.minimized.has(owner) }
  }
  // No other report minimizes or restores a window, or changes whether Show Desktop would.
  claim every pub method except [click, open_dialog, activate, close, minimize, show_desktop] {
    keeps_minimized(old self, self)
  }
  // The arbiter never switches workspaces by itself.
  claim every pub method except [switch_workspace] { @workspace == old @workspace }
  // Only the family that has the keyboard ever changes its place in the stack. `lower` is left out
  // of these three, and has its own claims on the order.
  claim every pub method except [lower] { keeps_bystanders_in_order(old self, self) }
  // Within that family, the focused window and its dialogs pass the rest, and that's all.
  claim every pub method except [lower] { keeps_family_in_order(old self, self) }
  // Even that family stays where it is, unless it gets the keyboard or is asked for again.
  claim every pub method except [click, activate, switch_workspace, lower] {
    if @focused == old @focused { keeps_order(old @desktop.stack, @desktop.stack) }
  }

// Starts with no windows, and with `workspace` on the screen.
export fn Arbiter.new(workspace: Workspace) -> Arbiter {
  claim result.workspace == workspace and result.stack().is_empty() and result.focus() is none
  claim every id: WindowId { not result.is_minimized(id) }
  claim result.actions.latest_launch is none
    and result.actions.latest_time == 0
    and not result.is_working

  Arbiter { desktop: Desktop.new(), actions: Actions.new(), workspace }
}

// Starts as `new` does, in place of an arbiter that's lost or was given a bad time. `last_launch`
// is what `launch` returned last, if anything. That and every earlier launch is over for good, and
// so is one that's reported with a time before `now`. README.md has the other steps of a recovery.
export fn Arbiter.new_after(workspace: Workspace, last_launch: Launch?, now: Time) -> Arbiter {
  claim identical(result, Arbiter { ..Arbiter.new(workspace), actions: result.actions })
  claim result.actions.latest_launch is none and result.actions.latest_time == now
  claim result.actions.launch_count == (last_launch?.number else 0)

  Arbiter { desktop: Desktop.new(), actions: Actions.new_after(last_launch, now), workspace }
}

// Returns the window that has the keyboard.
export fn Arbiter.focus(self) -> WindowId? { @focused }

// Returns the windows of all workspaces, from the bottom to the top.
export fn Arbiter.stack(self) -> [WindowId] { @desktop.stack.ids }

// Returns the workspace that a window is on, or none if it isn't open.
export fn Arbiter.workspace_of(self, id: WindowId) -> Workspace? {
  @desktop.windows.get(id)?.workspace
}

// Tells whether a window is minimized. One that isn't open is not.
export fn Arbiter.is_minimized(self, id: WindowId) -> Bool { @desktop.minimized.has(id) }

// Reports that the user asked for an application or a window. `time` is that of the click or the
// key that did it, which has to be reported first.
export fn Arbiter.launch(edit self, time: Time) -> Launch {
  claim result.number == @actions.launch_count and result.number > old @actions.launch_count
  claim @actions.latest_launch
    == if time >= old @actions.latest_time { some(result) } else { old @actions.latest_launch }
  claim @actions.latest_time == max(old @actions.latest_time, time)
  claim looks_the_same(old self, self)
  claim @is_working == (old @is_working and @actions.latest_launch != result)

  launch = @actions.launch(time)
  if @actions.is_latest_launch(launch) { @is_working = false }
  launch
}

// Reports a key press that went to the window with the keyboard.
export fn Arbiter.type_key(edit self, time: Time) {
  claim has_acted(old self, self, time) and looks_the_same(old self, self) and @is_working

  @actions.act(time)
  @is_working = true
}

// Reports a click or a key press that went to no window, as on a panel or in the launcher.
export fn Arbiter.act_outside(edit self, time: Time) {
  claim has_acted(old self, self, time) and looks_the_same(old self, self) and not @is_working

  @actions.act(time)
  @is_working = false
}

// Reports a click on a window, or on its entry in a task bar, which restores its family if that's
// minimized. If the window is blocked, its dialog gets the keyboard. A click counts as the user's
// latest action even if it's refused.
export fn Arbiter.click(edit self, id: WindowId, time: Time) -> Instructions fails Problem {
  claim has_acted(old self, self, time) and @is_working == succeeds
  claim succeeds == ((old self).workspace_of(id) == @workspace)
  claim if fails {
    if @is_open(id) { fails :hidden_window } else { fails :unknown_window }
  }

  claim if succeeds { are_complete(result, old self, self) } else { looks_the_same(old self, self) }
  claim if succeeds {
    is_focused_for(old self, self, id)
      and restores_family(old self, self, id)
      and result.attention is none
  }

  @act_outside(time)
  if not @is_open(id) { fail :unknown_window }
  if not @is_here(id) { fail :hidden_window }

  before = @snapshot()
  @give_keyboard(id)
  @changes_since(before)
}

// Reports a new main window, and the launch that it came from, if that's known. It gets the
// keyboard if that launch is the user's latest action, and otherwise asks for attention.
export fn Arbiter.open_window(
  edit self,
  id: WindowId,
  workspace: Workspace,
  launch: Launch?,
) -> Instructions fails Problem {
  claim if (old self).is_open(id) { fails :already_open } else { succeeds }
  claim if succeeds { are_complete(result, old self, self) } else { identical(self, old self) }
  claim @actions == old @actions
  claim if succeeds {
    @workspace_of(id) == workspace and @desktop.windows[id].owner is none
  }

  claim if succeeds { @is_working == (old @is_working or @focused == id) }
  claim leaves_others_in_place(old self, self, id)
  claim if succeeds {
    if @is_latest_launch_spec(launch) and workspace == @workspace {
      @focused == id and result.attention is none
    } else {
      @focused == old @focused and result.attention == id
    }
  }

  claim every other: WindowId {
    if @is_working_in(other) {
      (old self).is_working_in(other) or (@focused != old @focused and @are_related_spec(other, id))
    }
  }

  // A window that's held back doesn't cover the one that has the keyboard.
  claim if succeeds and @focused is some(focused) {
    focused == id or @desktop.stack.is_below(id, focused)
  }

  // It goes just below the family in use, or on top if nobody has the keyboard.
  claim if succeeds and @focused != id {
    if @focused is some(focused) {
      @desktop.stack.is_just_below(id, @desktop.windows[focused].main)
    } else {
      @desktop.stack.is_on_top(id)
    }
  }

  if @is_open(id) { fail :already_open }

  before = @snapshot()
  @desktop.add_window(id, workspace, in_use: @focused)
  is_deserved = workspace == @workspace and @actions.is_latest_launch(launch)
  attention = @answer_request(id, is_deserved)
  @changes_since(before, attention)
}

// Reports a new dialog, which opens on its owner's workspace. A modal one blocks its owner. If it
// names no launch, it gets the keyboard only if the user's latest action was in its own family,
// and its owner isn't a dialog that's still held back. If its family is minimized, the latest
// launch restores that, and otherwise it opens minimized too.
export fn Arbiter.open_dialog(
  edit self,
  id: WindowId,
  owner: WindowId,
  is_modal: Bool,
  launch: Launch?,
) -> Instructions fails Problem {
  claim fails == ((old self).is_open(id) or not (old self).is_open(owner))
  claim if fails {
    if @is_open(id) { fails :already_open } else { fails :unknown_owner }
  }

  claim if succeeds { are_complete(result, old self, self) } else { identical(self, old self) }
  claim @actions == old @actions
  claim if succeeds { @is_working == (old @is_working or @focused == id) }
  claim leaves_others_in_place(old self, self, id)
  claim if succeeds {
    @desktop.windows.get(id) is some(window)
      and window.owner == owner
      and window.is_modal == is_modal
  }

  claim if succeeds {
    if (old self).deserves_keyboard_spec(owner, launch) {
      @focused == id and result.attention is none
    } else if is_modal and old @focused == owner {
      @focused is none and result.attention == id
    } else {
      @focused == old @focused and result.attention == id
    }
  }

  // If it gets the keyboard, its family is restored. Otherwise it's minimized just as its owner is.
  claim if succeeds {
    if @focused == id {
      restores_family(old self, self, id)
    } else {
      every other: WindowId {
        @cause_of(other) == (old self).cause_of(if other == id { owner } else { other })
      }
    }
  }

  // It's never buried. Its owner's older dialogs are all behind it, except for one that has the
  // keyboard, and that one's own.
  claim every other, _ in old @desktop.windows {
    if succeeds and (old @desktop).owns_spec(owner, other) {
      @desktop.stack.is_below(other, id)
        or (@focused is some(focused)
          and focused != owner
          and (old @desktop).owns_spec(owner, focused)
          and (old @desktop).owns_spec(focused, other))
    }
  } by {
    // With the keyboard, it's on top. Without, it's still where `add_dialog` put it.
    if succeeds and @focused == id {
      desktop.nothing_else_covers(@desktop, id)
    } else {
      desktop.only_the_one_in_use_is_spared(old @desktop, owner, in_use: @focused)
    }
  }

  // If it's held back, it goes no higher than that takes.
  claim if succeeds and @focused != id {
    desktop.is_placed_as_dialog(old @desktop, @desktop, id, owner, in_use: @focused)
  }

  claim every other: WindowId {
    if succeeds and @is_working_in(other) {
      (@is_latest_launch_spec(launch) and @are_related_spec(other, id))
        or (old self).is_working_in(if other == id { owner } else { other })
    }
  }

  if @is_open(id) { fail :already_open }
  if not @is_open(owner) { fail :unknown_owner }

  before = @snapshot()
  is_deserved = @deserves_keyboard(owner, launch)
  if is_modal and @focused == owner { @focused = none }
  @desktop.add_dialog(id, owner, is_modal, in_use: @focused)
  attention = @answer_request(id, is_deserved)
  @changes_since(before, attention)
}

// Reports that an open window wants the keyboard, as a browser does when it's sent a link. It's
// judged as a new dialog is, so a dialog that was held back can't get it without a launch. A
// minimized window needs the latest launch too, which restores its family.
export fn Arbiter.activate(edit self, id: WindowId, launch: Launch?) -> Instructions fails Problem {
  claim if (old self).is_open(id) { succeeds } else { fails :unknown_window }
  claim if succeeds { are_complete(result, old self, self) } else { identical(self, old self) }
  claim @actions == old @actions

  // If it's refused, the window that would have got the keyboard asks for attention, unless it has
  // the keyboard already.
  claim if succeeds {
    target = (old @desktop).input_target(id)
    if (old self).deserves_keyboard_spec(target, launch) {
      is_focused_for(old self, self, id)
        and restores_family(old self, self, id)
        and @is_working
        and result.attention is none
    } else {
      identical(self, old self)
        and result.attention == if @focused == target { none } else { some(target) }
    }
  }

  claim every other: WindowId {
    if @is_working_in(other) {
      (old self).is_working_in(other)
        or (@is_latest_launch_spec(launch) and @are_related_spec(other, id))
    }
  }

  if not @is_open(id) { fail :unknown_window }

  before = @snapshot()
  attention = @answer_request(id, @deserves_keyboard(@desktop.input_target(id), launch))
  @changes_since(before, attention)
}

// Reports that a window has closed, after which its id may be used again. If it had the keyboard,
// that goes to its owner, or else to the visible window that had it last. Its dialogs stay open,
// and pass to its owner.
export fn Arbiter.close(edit self, id: WindowId) -> Instructions fails Problem {
  claim if (old self).is_open(id) { succeeds } else { fails :unknown_window }
  claim not @is_open(id)
  claim if succeeds { are_complete(result, old self, self) } else { identical(self, old self) }
  claim @actions == old @actions
  claim if old @focused is some(focused) and focused != id { @focused == focused }
  claim if succeeds { result.attention is none }
  claim leaves_others_in_place(old self, self, id)
  claim every other: WindowId {
    other == id or @cause_of(other) == (old self).cause_of(other)
  }

  // Its dialogs pass to its owner, and block that only if both were modal. No others change hands.
  claim every other, earlier in old @desktop.windows {
    other == id
      or (@desktop.windows.get(other) is some(window)
        and if earlier.owner == id and (old @desktop.windows).get(id) is some(closed) {
          window.owner == closed.owner and window.is_modal == (earlier.is_modal and closed.is_modal)
        } else {
          window.owner == earlier.owner and window.is_modal == earlier.is_modal
        })
  }

  claim if succeeds {
    without(@used, @focused) == without(without(old @used, id), @focused)
  }

  // A free keyboard is offered to the closed window's owner, or to the window that had it last.
  claim if old @focused == id
      or (old @focused is none and (old self).is_in_latest_family_spec(id)) {
    rest = (old @desktop).after_removing(id)
    used = without(old @used, id)
    if old @focused == id and (old @desktop.windows)[id].owner is some(owner) {
      if old @is_working and not rest.is_blocked(owner) {
        @focused == owner
      } else {
        @focused == heir_of(rest, used, owner)
      }
    } else {
      @focused == heir_of(rest, used, @last_visible(used))
    }
  }

  // The user is still at work in the family that has the keyboard only if it never left there.
  claim if succeeds and @focused is not none {
    @is_working
      == (old @is_working
        and old @focused is some(earlier)
        and (earlier != id or (old @desktop.windows)[id].owner is not none))
  }

  claim works_nowhere_new(old self, self)

  // A window that has nothing to do with the keyboard can't send it anywhere.
  claim if @focused != old @focused { (old self).is_in_latest_family_spec(id) }

  // A late arrival doesn't inherit the keyboard, unless the user was working in its own dialog.
  claim if @focused is some(heir) and @focused != old @focused {
    (old @used).has(heir)
      or (old @is_working and old @focused == id and (old @desktop.windows)[id].owner == heir)
  }

  if not @is_open(id) { fail :unknown_window }

  before = @snapshot()
  was_involved = @is_in_latest_family(id)
  owner = if @focused == id { @desktop.windows[id].owner } else { none }
  if @focused == id { @focused = none }
  @used.retain(other => other != id)
  prove @used == without(old @used, id)  // That's the claims' name for what's left.
  @desktop.remove(id)

  // If the user was working in the dialog, they go on working in its family.
  keeps_working = owner is not none and @is_working
  if was_involved { @fall_back(owner else @last_used(), keeps_working) }
  @changes_since(before)
}

// Reports that the user has switched to a workspace. The keyboard goes to the window there that had
// it last, or else to the top one, passing over those that are minimized.
export fn Arbiter.switch_workspace(edit self, workspace: Workspace, time: Time) -> Instructions {
  claim has_acted(old self, self, time) and @workspace == workspace
  claim are_complete(result, old self, self) and result.attention is none
  claim @is_working == (@focused is not none)
  claim (@focused is not none) == any id, _ in @desktop.windows { @is_visible(id) }
  claim has_arrived(old self, self)

  @act_outside(time)

  before = @snapshot()
  @focused = none
  @workspace = workspace
  @arrive()
  @changes_since(before)
}

// Reports that a window has moved to a workspace, with its whole family. If that hides the window
// with the keyboard, it goes to the visible one that had it last. This isn't an action by the user,
// so report the click or the key that caused it too. A minimized family stays minimized.
export fn Arbiter.move_to_workspace(edit self, id: WindowId, workspace: Workspace) -> Instructions
    fails Problem {
  claim if (old self).is_open(id) { succeeds } else { fails :unknown_window }
  claim if succeeds { are_complete(result, old self, self) } else { identical(self, old self) }
  claim @actions == old @actions
  claim if succeeds { @workspace_of(id) == workspace and result.attention is none }
  claim every other: WindowId {
    @workspace_of(other)
      == if (old @desktop).are_related_spec(id, other) {
        some(workspace)
      } else {
        (old self).workspace_of(other)
      }
  }

  claim works_nowhere_new(old self, self)
  claim if @focused is not none {
    @is_working == (old @is_working and @focused == old @focused)
  }

  // A free keyboard is offered only if the visible window that had it last is in the moved family,
  // just before or just after the move. The offer goes to whichever window that is afterward.
  claim if not (old @focused is some(focused) and @is_visible(focused))
      and ((old self).is_in_latest_family_spec(id)
        or (@last_visible(old @used) is some(latest) and @are_related_spec(id, latest))) {
    @focused
      == heir_of((old @desktop).after_moving(id, workspace), old @used, @last_visible(old @used))
  } else {
    @focused == old @focused
  }

  if not @is_open(id) { fail :unknown_window }

  before = @snapshot()
  was_involved = @is_in_latest_family(id)
  if workspace != @workspace and @is_in_focused_family(id) { @focused = none }
  @desktop.move_family(id, workspace)
  if was_involved or @is_in_latest_family(id) { @fall_back(@last_used()) }
  @changes_since(before)
}

// Reports that a window was minimized, with its whole family, on any workspace. The keyboard is
// handed on as if they had moved away. This isn't an action by the user, so report the click or the
// key that caused it first. Show Desktop won't restore them, even if it had hidden them already.
export fn Arbiter.minimize(edit self, id: WindowId) -> Instructions fails Problem {
  claim if (old self).is_open(id) { succeeds } else { fails :unknown_window }
  claim if succeeds { are_complete(result, old self, self) } else { identical(self, old self) }
  claim @actions == old @actions
  claim if succeeds { result.attention is none }
  claim every other: WindowId {
    @cause_of(other)
      == if @are_related_spec(id, other) { some(Cause.request) } else { (old self).cause_of(other) }
  }

  // The keyboard is handed on only from the visible family that has it, or had it last.
  claim @focused
    == if (old self).is_in_latest_family_spec(id) {
      heir_of((old @desktop).after_minimizing(id), old @used, @last_visible(old @used))
    } else {
      old @focused
    }

  claim works_nowhere_new(old self, self)
  claim if @focused is not none {
    @is_working == (old @is_working and @focused == old @focused)
  }

  if not @is_open(id) { fail :unknown_window }

  before = @snapshot()
  was_involved = @is_in_latest_family(id)
  if @is_in_focused_family(id) { @focused = none }
  @desktop.minimize_family(id)
  if was_involved { @fall_back(@last_used()) }
  @changes_since(before)
}

// Reports that the user pressed Show Desktop. If any window is visible, they're all minimized, and
// nobody has the keyboard. Otherwise this workspace's windows that Show Desktop minimized are
// restored, and the keyboard goes as at a switch.
export fn Arbiter.show_desktop(edit self, time: Time) -> Instructions {
  spec hides = any id, _ in old @desktop.windows { (old self).is_visible(id) }

  claim has_acted(old self, self, time)
  claim are_complete(result, old self, self) and result.attention is none
  claim @is_working == (@focused is not none)
  claim if hides {
    @focused is none and @stack() == (old self).stack()
  } else {
    has_arrived(old self, self)
  }

  claim every id: WindowId {
    earlier = (old self).cause_of(id)
    @cause_of(id)
      == if (old self).is_visible(id) {
        some(Cause.show_desktop)
      } else if not hides and @is_here(id) and earlier == Cause.show_desktop {
        none
      } else {
        earlier
      }
  }

  @act_outside(time)

  before = @snapshot()
  @focused = none
  if @top_visible() is not none {
    @desktop.minimize_workspace(@workspace)
  } else {
    @desktop.restore_workspace(@workspace)
    @arrive()
  }

  @changes_since(before)
}

// Reports that a window, on any workspace, is to go to the back with its own dialogs. A dialog
// stops just above its owner, unless it takes the keyboard along, and then its whole family goes.
// The keyboard passes to the highest other visible family that has had it. If it would have to pass
// and no other window is visible, nothing changes. This isn't an action by the user.
export fn Arbiter.lower(edit self, id: WindowId) -> Instructions fails Problem {
  spec had_keyboard = old @focused is some(focused) and (old @desktop).owns_spec(id, focused)
  spec is_alone = every other, _ in old @desktop.windows {
    if (old self).is_visible(other) { (old self).are_related_spec(id, other) }
  }

  claim if (old self).is_open(id) { succeeds } else { fails :unknown_window }
  claim if succeeds { are_complete(result, old self, self) } else { identical(self, old self) }
  claim @actions == old @actions
  claim if succeeds { result.attention is none }
  claim if succeeds and not had_keyboard {
    desktop.is_lowered(old @desktop, @desktop, id)
      and identical(self, Arbiter { ..old self, desktop: @desktop })
  }

  claim if had_keyboard and is_alone { identical(self, old self) }
  claim if succeeds and had_keyboard and not is_alone {
    rest = (old @desktop).after_lowering(@desktop.windows[id].main)
    @focused == heir_of(rest, old @used, (old self).next_in_round_spec(id))
      and is_sent_to_back(old self, self, id)
      and keeps_family_in_order(old self, self)
      and (@focused is none or not @is_working)
  }

  claim works_nowhere_new(old self, self)

  // The keyboard never goes to a window that hasn't had it before.
  claim if @focused is some(heir) and @focused != old @focused { (old @used).has(heir) }

  // Unrelated windows are never reshuffled, except to bring forward a family that gets the
  // keyboard.
  claim every a: WindowId, b: WindowId {
    if not @are_related_spec(id, a)
        and not @are_related_spec(id, b)
        and (@focused == old @focused
          or (is_bystander(old self, self, a) and is_bystander(old self, self, b))) {
      @desktop.stack.is_below(a, b) == (old @desktop.stack).is_below(a, b)
    }
  }

  if not @is_open(id) { fail :unknown_window }

  before = @snapshot()
  takes_keyboard = @focused is some(focused) and @desktop.owns(id, focused)
  if not takes_keyboard {
    @desktop.lower(id)
  } else if @desktop.stack.ids.any(other => @is_visible_stranger(id, other)) {
    candidate = @next_in_round(id)
    @send_to_back(id)
    spec lowered = self
    @fall_back(candidate)

    // Raising the next family doesn't undo the lowering.
    proof lowering_lasts(old self, lowered, self, id)

    // The keyboard has left, since it was in the lowered family.
    prove @focused != old @focused by { prove (old self).is_in_focused_family(id) }
  }

  @changes_since(before)
}

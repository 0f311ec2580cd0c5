// Runs random sessions on the arbiter and on a slow, plain model of README.md and NOTES.md. The
// model keeps every action that was reported, and follows owners one link at a time.

import arbiter { Arbiter, Instructions, Launch, Problem, Time, WindowId, Workspace }
import random

data Pane {
  id: WindowId,
  workspace: Workspace,
  owner: WindowId? = none,
  is_modal: Bool = false,
  // When it last got the keyboard. This is 0 if it never has.
  turn: Int = 0,
  is_minimized: Bool = false,
  // Whether Show Desktop would restore it. This means nothing unless it's minimized.
  is_swept: Bool = false,
}

data Action { time: Time, launch: Launch? = none }

data Model {
  panes: List<Pane> = [],  // From the bottom to the top.
  history: List<Action> = [],
  workspace: Workspace = 0,
  focus: WindowId? = none,
  // The windows that the user's latest action was in or brought forward. The arbiter keeps a flag
  // instead, so don't copy that here.
  chosen: List<WindowId> = [],
  turns: Int = 0,
}

fn Model.has(self, id: WindowId) -> Bool { @panes.any(pane => pane.id == id) }

fn Model.at(self, id: WindowId) -> Int {
  @panes.find_where(pane => pane.id == id) else panic("open")
}

fn Model.pane(self, id: WindowId) -> Pane { @panes[@at(id)] }
fn Model.is_here(self, id: WindowId) -> Bool { @pane(id).workspace == @workspace }
fn Model.is_visible(self, id: WindowId) -> Bool { @is_here(id) and not @pane(id).is_minimized }

fn Model.minimized(self) -> List<WindowId> {
  @panes.filter(pane => pane.is_minimized).map(pane => pane.id).sorted()
}

// Returns a window, its owner, that one's owner, and so on.
fn Model.lineage(self, id: WindowId) -> List<WindowId> {
  var ids: List<WindowId> = [id]
  while @pane(ids[ids.size - 1]).owner is some(owner) { ids.push(owner) }
  ids
}

fn Model.main(self, id: WindowId) -> WindowId { @lineage(id).reversed()[0] }
fn Model.shares_focus(self, id: WindowId) -> Bool { @focus is some(f) and @main(f) == @main(id) }

fn Model.focused_family(self) -> List<WindowId> {
  @panes.map(pane => pane.id).filter(id => @shares_focus(id))
}

fn Model.target(self, id: WindowId) -> WindowId {
  awaited = @panes.filter(pane => {
    lineage = @lineage(pane.id)
    lineage.find(id) is some(depth) and lineage[..depth].all(link => @pane(link).is_modal)
  })

  awaited[awaited.size - 1].id
}

// A dialog goes just above the highest of its owner and that one's dialogs. Unless it's one of the
// focused window's own, that window and its dialogs are left out.
fn Model.place_for_dialog(self, owner: WindowId) -> Int {
  var older = @panes.filter(pane => @lineage(pane.id).has(owner))
  if @focus is some(focus) and not @lineage(owner).has(focus) {
    older.retain(pane => not @lineage(pane.id).has(focus))
  }

  @at(older[older.size - 1].id) + 1
}

// A launch is the latest if nothing before it has a later time, and all that came after it is
// launches with earlier times.
fn Model.is_latest_launch(self, launch: Launch) -> Bool {
  at = @history.find_where(action => action.launch == launch) else return false
  time = @history[at].time
  @history[..at].all(action => action.time <= time)
    and @history[at + 1..].all(action => action.launch is not none and action.time < time)
}

// Tells whether a window has never had the keyboard, and the user isn't in one of its dialogs.
fn Model.is_held_back(self, id: WindowId) -> Bool {
  @pane(id).turn == 0 and not (@focus is some(focus) and @lineage(focus).has(id))
}

fn Model.deserves_keyboard(self, id: WindowId, launch: Launch?) -> Bool {
  if launch is some(named) {
    @is_latest_launch(named)
  } else {
    @chosen.has(id) and not @is_held_back(id)
  }
}

fn Model.act(edit self, time: Time) {
  @history.push(Action { time })
  @chosen = []
}

fn Model.type_key(edit self, time: Time) {
  @act(time)
  @chosen = @focused_family()
}

fn Model.launch(edit self, time: Time, launch: Launch) {
  @history.push(Action { time, launch })
  if @is_latest_launch(launch) { @chosen = [] }
}

fn Model.give(edit self, id: WindowId) {
  target = @target(id)
  @panes = @panes.sorted_by(pane => (@main(pane.id) == @main(id), @lineage(pane.id).has(target)))
  @turns += 1
  at = @at(target)
  @panes[at].turn = @turns
  @focus = target
}

// Gives the keyboard to a window because the user asked for it.
fn Model.choose(edit self, id: WindowId) {
  @give(id)
  @chosen = @focused_family()
}

fn Model.set_minimized(edit self, id: WindowId, is_minimized: Bool) {
  @panes = @panes.map(pane => {
    if @main(pane.id) == @main(id) { Pane { ..pane, is_minimized, is_swept: false } } else { pane }
  })
}

fn Model.set_workspace(edit self, id: WindowId, workspace: Workspace) {
  @panes = @panes.map(pane => {
    if @main(pane.id) == @main(id) { Pane { ..pane, workspace } } else { pane }
  })
}

// Returns the window that asks for attention.
fn Model.request(edit self, id: WindowId, launch: Launch?, is_deserved: Bool) -> WindowId? {
  if launch is some(named) and @is_latest_launch(named) and @is_here(id) {
    @set_minimized(id, false)
  }

  if is_deserved and @is_visible(id) { @choose(id) }
  if @focus == @target(id) { none } else { @target(id) }
}

fn Model.last_used(self) -> WindowId? {
  @panes.filter(pane => pane.turn > 0 and @is_visible(pane.id)).max_by(pane => pane.turn)?.id
}

fn Model.is_in_latest_family(self, id: WindowId) -> Bool {
  @last_used() is some(latest) and @main(latest) == @main(id)
}

fn Model.inherit(edit self, candidate: WindowId?) {
  id = candidate else return
  if @focus is not none or @pane(@target(id)).turn == 0 { return }
  @give(id)
}

// Gives the keyboard out as the user brings windows into view.
fn Model.arrive(edit self) {
  @focus = none
  top = @panes.last_where(pane => @is_visible(pane.id))?.id
  if (@last_used() else top) is some(found) { @choose(found) }
}

fn Model.open_window(edit self, id: WindowId, workspace: Workspace, launch: Launch?) -> WindowId? {
  at = if @focus is some(focus) { @at(@main(focus)) } else { @panes.size }
  @panes.insert(at, Pane { id, workspace })
  @request(id, launch, @deserves_keyboard(id, launch))
}

fn Model.open_dialog(
  edit self,
  id: WindowId,
  owner: WindowId,
  is_modal: Bool,
  launch: Launch?,
) -> WindowId? {
  at = @place_for_dialog(owner)
  @panes.insert(at, Pane { ..@pane(owner), id, owner, is_modal, turn: 0 })
  if @chosen.has(owner) { @chosen.push(id) }
  is_deserved = @deserves_keyboard(owner, launch)
  if is_modal and @focus == owner { @focus = none }
  @request(id, launch, is_deserved)
}

fn Model.activate(edit self, id: WindowId, launch: Launch?) -> WindowId? {
  @request(id, launch, @deserves_keyboard(@target(id), launch))
}

fn Model.click(edit self, id: WindowId) {
  @set_minimized(id, false)
  @choose(id)
}

fn Model.close(edit self, id: WindowId) {
  closed = @pane(id)
  was_involved = @is_in_latest_family(id)
  @panes.retain(pane => pane.id != id)
  for edit pane in @panes {
    if pane.owner == id {
      (pane.owner, pane.is_modal) = (closed.owner, pane.is_modal and closed.is_modal)
    }
  }

  if @focus == id {
    @focus = none
    if closed.owner is some(owner) {
      if @chosen.has(id) and @target(owner) == owner { @give(owner) } else { @inherit(owner) }
      return
    }

    @chosen = []  // The family that the user was working in is no more.
  }

  if was_involved { @inherit(@last_used()) }
}

fn Model.switch(edit self, workspace: Workspace) {
  @workspace = workspace
  @arrive()
}

fn Model.move(edit self, id: WindowId, workspace: Workspace) {
  was_involved = @is_in_latest_family(id)
  @set_workspace(id, workspace)
  if @focus is some(focus) and not @is_visible(focus) { @focus = none }
  if was_involved or @is_in_latest_family(id) { @inherit(@last_used()) }
}

// The keyboard has to go just where a move would send it. So the family is moved away, and put back
// once it's minimized.
fn Model.minimize(edit self, id: WindowId) {
  home = @pane(id).workspace
  @move(id, @workspace +% 1)
  @set_minimized(id, true)
  @set_workspace(id, home)
}

fn Model.show_desktop(edit self) {
  if @panes.any(pane => @is_visible(pane.id)) {
    @focus = none
    @panes = @panes.map(pane => {
      if @is_visible(pane.id) { Pane { ..pane, is_minimized: true, is_swept: true } } else { pane }
    })
  } else {
    for pane in @panes.filter(pane => pane.is_swept and @is_here(pane.id)) {
      @set_minimized(pane.id, false)
    }

    @arrive()
  }
}

fn Model.lower(edit self, named: WindowId) {
  had_keyboard = @focus is some(focus) and @lineage(focus).has(named)
  id = if had_keyboard { @main(named) } else { named }
  lowered = @panes.filter(pane => @lineage(pane.id).has(id))
  rest = @panes.filter(pane => not lowered.has(pane))
  visible = rest.filter(pane => @is_visible(pane.id))
  if had_keyboard and visible.is_empty() { return }

  owner = @pane(id).owner
  at = (rest.find_where(pane => owner == pane.id) else -1) + 1
  @panes = rest[..at] + lowered + rest[at..]
  if not had_keyboard { return }

  @focus = none
  highest = visible.last_where(pane => pane.turn > 0) else return
  @inherit(rest.filter(pane => @main(pane.id) == @main(highest.id)).max_by(pane => pane.turn)?.id)
}

// An event that's answered with instructions.
type Event =
  | open_window(Workspace)
  | open_dialog(WindowId, Bool)
  | activate
  | click
  | close
  | switch(Workspace)
  | move(Workspace)
  | minimize
  | show_desktop
  | lower

// Returns why an event has to be refused, if it does.
fn Model.refusal(self, event: Event, id: WindowId) -> Problem? {
  match event {
    :open_window(_) | :open_dialog(_, _) if @has(id) => :already_open
    :open_dialog(owner, _) if not @has(owner) => :unknown_owner
    :activate | :click | :close | :move(_) | :minimize | :lower if not @has(id) => :unknown_window
    :click if not @is_here(id) => :hidden_window
    else => none
  }
}

// A window stays chosen only for as long as its family has the keyboard.
fn Model.trim_chosen(edit self) {
  family = @focused_family()
  @chosen.retain(id => family.has(id))
}

// Returns the window that asks for attention.
fn Model.take_in(edit self, event: Event, id: WindowId, launch: Launch?, time: Time) -> WindowId? {
  if event is :click | :switch(_) | :show_desktop { @act(time) }
  if @refusal(event, id) is some(problem) { fail problem }

  var attention: WindowId? = none
  match event {
    :open_window(workspace) => attention = @open_window(id, workspace, launch)
    :open_dialog(owner, is_modal) => attention = @open_dialog(id, owner, is_modal, launch)
    :activate => attention = @activate(id, launch)
    :click => @click(id)
    :close => @close(id)
    :switch(workspace) => @switch(workspace)
    :move(workspace) => @move(id, workspace)
    :minimize => @minimize(id)
    :show_desktop => @show_desktop()
    :lower => @lower(id)
  }

  @trim_chosen()
  attention
}

fn report(
  edit real: Arbiter,
  event: Event,
  id: WindowId,
  launch: Launch?,
  time: Time,
) -> Instructions {
  match event {
    :open_window(workspace) => real.open_window(id, workspace, launch)
    :open_dialog(owner, is_modal) => real.open_dialog(id, owner, is_modal, launch)
    :activate => real.activate(id, launch)
    :click => real.click(id, time)
    :close => real.close(id)
    :switch(workspace) => real.switch_workspace(workspace, time)
    :move(workspace) => real.move_to_workspace(id, workspace)
    :minimize => real.minimize(id)
    :show_desktop => real.show_desktop(time)
    :lower => real.lower(id)
  }
}

// What a session's events can name. Most of them are on `home`, where it starts.
data World {
  ids: List<WindowId>,
  home: Workspace,
  elsewhere: List<Workspace>,
  minimizes: Bool,
  lowers: Bool,
}

fn World.random_id(self, edit rng: random.Rng) -> WindowId { @ids[rng.below(@ids.size)] }

fn World.random_event(self, edit rng: random.Rng) -> Event {
  if @lowers and rng.below(4) == 0 { return :lower }

  workspace = if rng.below(4) == 0 { @elsewhere[rng.below(@elsewhere.size)] } else { @home }
  match rng.below(if @minimizes { 20 } else { 16 }) {
    0..=1 => :open_window(workspace)
    2..=7 => :open_dialog(@random_id(edit rng), rng.below(2) == 0)
    8..=9 => :activate
    10..=11 => :click
    12..=13 => :close
    14 => :switch(workspace)
    15 => :move(workspace)
    16..=17 => :minimize
    else => :show_desktop
  }
}

fn compare(
  edit real: Arbiter,
  edit model: Model,
  event: Event,
  id: WindowId,
  launch: Launch?,
  time: Time,
) {
  (old_focus, old_stack) = (model.focus, model.panes.map(pane => pane.id))
  old_minimized = model.minimized()
  attention = model.take_in(event, id, launch, time) catch expected {
    _ = report(edit real, event, id, launch, time) catch problem {
      expect problem == expected
      return
    }

    panic("the arbiter accepted an event that the model refused")
  }

  instructions = report(edit real, event, id, launch, time)
  expect instructions.attention == attention
  expect instructions.restack == (model.panes.map(pane => pane.id) != old_stack)
  expect instructions.minimized_changed == (model.minimized() != old_minimized)
  match instructions.focus {
    :keep => expect model.focus == old_focus
    :give(given) => expect model.focus == given and old_focus != given
    :clear => expect model.focus is none and old_focus is not none
  }
}

// Opens `crowd` main windows that each get the keyboard, and then takes random steps.
fn run_session(seed: u32, world: World, crowd: Size) {
  var rng = random.new(seed), launches = List<Launch>()
  var real = Arbiter.new(world.home), model = Model { workspace: world.home }
  for id in world.ids[..crowd] {
    launch = real.launch(0)
    launches.push(launch)
    model.launch(0, launch)
    compare(edit real, edit model, :open_window(world.home), id, launch, 0)
  }

  for step in 0..150 {
    time = Time(step / 2 + rng.below(3))  // Times often tie, and sometimes go back.
    match rng.below(10) {
      0 => {
        real.type_key(time)
        model.type_key(time)
      }
      1 => {
        real.act_outside(time)
        model.act(time)
      }
      2..=3 => {
        launch = real.launch(time)
        expect not launches.has(launch)
        launches.push(launch)
        model.launch(time, launch)
      }
      else => {
        launch = if rng.below(3) == 0 {
          none
        } else {
          launches.get(launches.size - 1 - rng.below(2))
        }

        event = world.random_event(edit rng)
        compare(edit real, edit model, event, world.random_id(edit rng), launch, time)
      }
    }

    expect real.focus() == model.focus
    expect real.stack() == model.panes.map(pane => pane.id)
    expect model.panes.all(pane => real.workspace_of(pane.id) == pane.workspace)
    expect world.ids.filter(id => real.is_minimized(id)).sorted() == model.minimized()

    // Nothing covers the window with the keyboard, apart from its own dialogs.
    if model.focus is some(focus) {
      expect model.panes[model.at(focus)..].all(pane => model.lineage(pane.id).has(focus))
    }
  }
}

// With so few ids, they're often reused, and events often name one that isn't open.
test "the arbiter agrees with the model through a session" (seed: u32) {
  run_session(
    seed,
    World {
      ids: [0, 1, 2, 3, 4, 5, 6],
      home: 0,
      elsewhere: [1],
      minimizes: each(false, true),
      lowers: each(false, true),
    },
    crowd: 0,
  )
}

test "they agree on a crowded desktop, whatever its ids and workspaces are" (
  seed: u32,
  first_id: WindowId,
  home: Workspace,
  other: Workspace,
) {
  ids = List.filled_by(24, i => first_id +% (u64(i) << 59))
  run_session(
    seed,
    World {
      ids,
      home,
      elsewhere: [other, home +% 1, Workspace.max_value()],
      minimizes: each(false, true),
      lowers: each(false, true),
    },
    crowd: 12,
  )
}

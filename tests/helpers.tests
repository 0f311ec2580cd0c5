// The windows, the usual answers and the starting point that the scenarios in this folder share.

import arbiter { Arbiter, Instructions, WindowId }

// Main windows.
pub const editor: WindowId = 1
pub const browser: WindowId = 2
pub const mail: WindowId = 3
pub const viewer: WindowId = 4
pub const splash: WindowId = 5
pub const slow_app: WindowId = 6

// Dialogs. The inner ones belong to another dialog.
pub const dialog: WindowId = 10
pub const other_dialog: WindowId = 11
pub const late_dialog: WindowId = 12
pub const later_dialog: WindowId = 13
pub const inner_dialog: WindowId = 14
pub const other_inner_dialog: WindowId = 15

// No test opens this one.
pub const unknown: WindowId = 99

pub const nothing = Instructions { focus: :keep, restack: false, attention: none }
pub const restacked = Instructions { ..nothing, restack: true }
pub const cleared = Instructions { ..nothing, focus: :clear }

pub fn focused(id: WindowId) -> Instructions { Instructions { ..nothing, focus: :give(id) } }
pub fn raised(id: WindowId) -> Instructions { Instructions { ..restacked, focus: :give(id) } }
pub fn attention_for(id: WindowId) -> Instructions { Instructions { ..nothing, attention: id } }
pub fn held_back(id: WindowId) -> Instructions { Instructions { ..restacked, attention: id } }

// Adds the flag that the set of minimized windows has changed.
pub fn flagged(instructions: Instructions) -> Instructions {
  Instructions { ..instructions, minimized_changed: true }
}

// By time 10, the user has launched these windows in turn, and is working in the last.
pub fn launched(ids: [WindowId]) -> Arbiter {
  var arbiter = Arbiter.new(0)
  for id in ids {
    launch = arbiter.launch(10)
    _ = arbiter.open_window(id, 0, launch)
  }

  arbiter
}

// Returns the minimized windows, from the bottom up.
pub fn minimized(arbiter: Arbiter) -> List<WindowId> {
  arbiter.stack().filter(id => arbiter.is_minimized(id))
}

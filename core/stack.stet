// The order of the windows, from the bottom to the top. It knows nothing about dialogs.

// The compositor's own name for a window. It's wide enough to hold a pointer.
pub type WindowId = u64

pub type Stack { pub readonly ids: List<WindowId> = [] }

pub fn Stack.new() -> Stack { Stack {} }

pub fn Stack.add_on_top(edit self, id: WindowId) { @ids.push(id) }

pub fn Stack.add_below(edit self, id: WindowId, neighbor: WindowId) {
  @ids.insert(@height(neighbor), id)
}

pub fn Stack.add_above(edit self, id: WindowId, neighbor: WindowId) {
  @ids.insert(@height(neighbor) + 1, id)
}

pub fn Stack.remove(edit self, id: WindowId) { @ids.retain(other => other != id) }

// Moves some windows to the top. They keep their order, and so do the rest.
pub fn Stack.lift(edit self, lifted: Set<WindowId>) {
  @ids = @ids.filter(id => not lifted.has(id)) + @ids.filter(id => lifted.has(id))
}

fn Stack.height(self, id: WindowId) -> Size {
  @ids.find(id) else panic("a neighbor is in the stack")
}

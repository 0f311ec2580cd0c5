// The order of the windows, from the bottom to the top. It knows nothing about dialogs.

// The compositor's own name for a window. It's wide enough to hold a pointer.
pub type WindowId = u64

// Tells whether both windows are in the list, with `lower` first.
pub spec fn is_before(ids: [WindowId], lower: WindowId, upper: WindowId) -> Bool {
  opaque
  ids.find(lower) is some(i) and ids.find(upper) is some(j) and i < j
}

pub spec fn has_no_repeats(ids: [WindowId]) -> Bool {
  every j in 0..ids.size {
    every i in 0..j { ids[i] != ids[j] }
  }
}

pub type Stack { pub readonly ids: List<WindowId> = [] }
  claim has_no_repeats(@ids)

pub spec fn Stack.is_below(self, lower: WindowId, upper: WindowId) -> Bool {
  is_before(@ids, lower, upper)
}

// Tells whether `after` has one more window than `before`, with the others in the same order.
pub spec fn is_added(before: Stack, after: Stack, id: WindowId) -> Bool {
  (every other: WindowId {
    after.ids.has(other) == (other == id or before.ids.has(other))
  })
    and every a: WindowId, b: WindowId {
      a == id or b == id or after.is_below(a, b) == before.is_below(a, b)
    }
}

// Tells whether the windows that are in both stacks are in the same order.
pub spec fn keeps_order(before: Stack, after: Stack) -> Bool {
  every a: WindowId, b: WindowId { not (before.is_below(a, b) and after.is_below(b, a)) }
}

// Tells whether `upper` is above `lower`, with no window between them.
pub spec fn Stack.is_just_below(self, lower: WindowId, upper: WindowId) -> Bool {
  @is_below(lower, upper)
    and every other: WindowId { not (@is_below(lower, other) and @is_below(other, upper)) }
}

pub spec fn Stack.is_on_top(self, id: WindowId) -> Bool {
  every other in @ids { other == id or @is_below(other, id) }
}

pub fn Stack.new() -> Stack { Stack {} }

pub fn Stack.add_on_top(edit self, id: WindowId) {
  proved require not @ids.has(id)
  claim is_added(old self, self, id) and @is_on_top(id)

  @ids.push(id)
}

pub fn Stack.add_below(edit self, id: WindowId, neighbor: WindowId) {
  proved require not @ids.has(id) and @ids.has(neighbor)
  claim is_added(old self, self, id) and @is_just_below(id, neighbor)

  @ids.insert(@height(neighbor), id)
}

pub fn Stack.add_above(edit self, id: WindowId, neighbor: WindowId) {
  proved require not @ids.has(id) and @ids.has(neighbor)
  claim is_added(old self, self, id)
    and @is_just_below(neighbor, id)
    and keeps_order(old self, self)
  claim every other in old @ids {
    @is_below(other, id) == (other == neighbor or (old self).is_below(other, neighbor))
      and @is_below(id, other) == (old self).is_below(neighbor, other)
  }

  @ids.insert(@height(neighbor) + 1, id)
}

pub fn Stack.remove(edit self, id: WindowId) {
  proved require @ids.has(id)
  claim is_added(self, old self, id) and not @ids.has(id)

  @ids.retain(other => other != id)
}

// Moves some windows to the top. They keep their order, and so do the rest.
pub fn Stack.lift(edit self, lifted: Set<WindowId>) {
  claim every id: WindowId { @ids.has(id) == (old @ids).has(id) }
  claim every a: WindowId, b: WindowId {
    @is_below(a, b)
      == if lifted.has(a) == lifted.has(b) {
        (old self).is_below(a, b)
      } else {
        @ids.has(a) and @ids.has(b) and lifted.has(b)
      }
  }

  @ids = @ids.filter(id => not lifted.has(id)) + @ids.filter(id => lifted.has(id))
}

// Moves some windows down to just above `floor`, or to the bottom if there's none. They keep their
// order, and so do the rest.
pub fn Stack.sink(edit self, sunk: Set<WindowId>, floor: WindowId?) {
  proved require if floor is some(under) {
    @ids.has(under) and every id in sunk { @is_below(under, id) }
  }

  claim every id: WindowId { @ids.has(id) == (old @ids).has(id) }
  claim every a: WindowId, b: WindowId {
    @is_below(a, b)
      == if sunk.has(a) == sunk.has(b) {
        (old self).is_below(a, b)
      } else {
        other = if sunk.has(a) { b } else { a }
        is_passed = if floor is some(under) { (old self).is_below(under, other) } else { true }
        @ids.has(a) and @ids.has(b) and is_passed == sunk.has(a)
      }
  }

  above = if floor is some(under) { @ids[@height(under) + 1..] } else { @ids[..] }
  passed = Set.of(above.filter(id => not sunk.has(id)))
  prove every id in @ids {
    passed.has(id) == (not sunk.has(id) and if floor is some(under) { @is_below(under, id) })
  }

  @lift(passed)
}

pub fn Stack.highest(self, among: Set<WindowId>) -> WindowId {
  proved require any id in among { @ids.has(id) }
  claim among.has(result) and @ids.has(result)
  claim every id in @ids {
    if @is_below(result, id) { not among.has(id) } else { id == result or @is_below(id, result) }
  }

  @ids.last_where(id => among.has(id)) else panic("one of the windows is in the stack")
}

pub fn Stack.height(self, id: WindowId) -> Size {
  @ids.find(id) else panic("a neighbor is in the stack")
}

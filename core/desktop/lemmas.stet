// Facts about any desktop, which are proved by going from owner to owner.

part of desktop

pub proof fn families_share_workspaces(desktop: Desktop) {
  claim every id, window in desktop.windows {
    desktop.windows.get(window.main) is some(main) and main.workspace == window.workspace
  } by {
    is_with_its_main(desktop, id)
  }
}

proof fn is_with_its_main(desktop: Desktop, id: WindowId) {
  decreases desktop.stack.ids.find(id) else 0
  claim if desktop.windows.get(id) is some(window) {
    desktop.windows.get(window.main) is some(main) and main.workspace == window.workspace
  }

  if desktop.windows.get(id) is some(window) and window.owner is some(owner) {
    is_with_its_main(desktop, owner)
  }
}

// A main window's dialogs are the rest of its family.
proof fn main_owns_its_family(desktop: Desktop, main: WindowId, other: WindowId) {
  decreases desktop.stack.ids.find(other) else 0
  claim if desktop.windows.get(main)?.main == main and desktop.windows.has(other) {
    desktop.owns_spec(main, other) == desktop.are_related_spec(main, other)
  }

  if desktop.windows.get(other) is some(window) and window.owner is some(owner) {
    main_owns_its_family(desktop, main, owner)
  }
}

// A window's dialogs are above it, at any depth.
proof fn dialogs_are_above(desktop: Desktop, id: WindowId, other: WindowId) {
  decreases desktop.stack.ids.find(other) else 0
  claim if desktop.owns_spec(id, other) or desktop.waits_for(id, other) {
    other == id or desktop.stack.is_below(id, other)
  }

  if desktop.windows.get(other) is some(window) and window.owner is some(owner) {
    dialogs_are_above(desktop, id, owner)
  }
}

// What's above an uncovered window is one of its dialogs.
proof fn only_dialogs_cover(desktop: Desktop, id: WindowId, other: WindowId) {
  decreases desktop.stack.ids.find(other) else 0
  claim if desktop.is_uncovered(id) and desktop.stack.is_below(id, other) {
    desktop.owns_spec(id, other) and any _, window in desktop.windows { window.owner == id }
  }

  if desktop.windows.get(other) is some(window) and window.owner is some(owner) {
    only_dialogs_cover(desktop, id, owner)
  }
}

// So an uncovered window that has no dialogs is on top.
pub proof fn nothing_else_covers(desktop: Desktop, id: WindowId) {
  require desktop.windows.has(id), desktop.is_uncovered(id)
  require desktop.has_no_dialogs(id)
  claim desktop.stack.is_on_top(id)

  prove every other in desktop.stack.ids { not desktop.stack.is_below(id, other) } by {
    only_dialogs_cover(desktop, id, other)
  }
}

// Of two windows that own the same dialog, one owns the other.
proof fn owners_form_a_chain(desktop: Desktop, a: WindowId, b: WindowId, id: WindowId) {
  decreases desktop.stack.ids.find(id) else 0
  claim if desktop.owns_spec(a, id) and desktop.owns_spec(b, id) {
    desktop.owns_spec(a, b) or desktop.owns_spec(b, a)
  }

  if desktop.windows.get(id) is some(window) and window.owner is some(owner) {
    owners_form_a_chain(desktop, a, b, owner)
  }
}

// A new dialog passes all its owner's older ones, except one that's in use and that one's own.
pub proof fn only_the_one_in_use_is_spared(desktop: Desktop, owner: WindowId, in_use: WindowId?) {
  claim every other, _ in desktop.windows {
    if desktop.owns_spec(owner, other) and not desktop.is_passed_by_dialog(other, owner, in_use) {
      in_use is some(front)
        and front != owner
        and desktop.owns_spec(owner, front)
        and desktop.owns_spec(front, other)
    }
  } by {
    if in_use is some(front) { owners_form_a_chain(desktop, owner, front, other) }
  }
}

// Steps of the calls' proofs, which are kept out of the way of what the calls do.

part of arbiter

// A family that was sent to the back stays there when another family gets the keyboard, and the two
// steps reshuffle no third family.
proof fn lowering_lasts(before: Arbiter, lowered: Arbiter, after: Arbiter, id: WindowId) {
  require identical(lowered.desktop.windows, before.desktop.windows)
  require identical(after.desktop.windows, before.desktop.windows)
  require is_sent_to_back(before, lowered, id), keeps_strangers_in_order(before, lowered, id)
  require keeps_bystanders_in_order(lowered, after), keeps_family_in_order(lowered, after)
  require if after.focused is some(heir) {
    not after.are_related_spec(id, heir) and after.desktop.is_in_front(heir)
  }

  claim is_sent_to_back(before, after, id) and keeps_family_in_order(before, after)
  claim every a: WindowId, b: WindowId {
    if not after.are_related_spec(id, a)
        and not after.are_related_spec(id, b)
        and is_bystander(before, after, a)
        and is_bystander(before, after, b) {
      after.desktop.stack.is_below(a, b) == before.desktop.stack.is_below(a, b)
    }
  }

  // It's below the heir's family, since that's in front of everything.
  prove every a, _ in after.desktop.windows {
    every b, _ in after.desktop.windows {
      if after.are_related_spec(id, a)
          and after.focused is some(heir)
          and after.are_related_spec(heir, b) {
        after.desktop.stack.is_below(a, b)
      }
    }
  }

  // It's below the rest, since they're all bystanders, which keep their order.
  prove every a, _ in after.desktop.windows {
    if after.are_related_spec(id, a) { is_bystander(lowered, after, a) }
  }
}

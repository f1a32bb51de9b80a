// Why the entries that have been added so far make no loop: their heights lead down.

part of opening

spec fn heights_in(added: Added) -> Heights {
  Heights {
    of: range_list(0, address_count).map(id => {
      if id >= 8 and added.get(EntryId(id)) is some(height) { Int(height) } else { 0 }
    }),
  }
}

// Records of files and names may have been changed, but no entry has been added or relinked.
spec fn keeps_entries(before: Store, after: Store) -> Bool {
  is_sound(after) and every id: u32 {
    now = view(after).nodes[id]
    if now.is_entry() { now.continues(view(before).nodes[id]) }
  }
}

// The draft can be added, so long as it makes no loop and says truly whether it has changed.
spec fn fits(store: Store, draft: Entry) -> Bool {
  nodes = view(store).nodes
  links.can_add(nodes, entry_node(draft, 0))
    and draft.freshness is :fresh
    and draft.first_dependent is none
    and draft.siblings.previous is none
    and draft.watchers.previous is none
    and match (draft.kind, draft.earlier) {
      (:read, some(earlier)) => spare_pins(store, u32(earlier)) >= 1
      (:write, none) => has_empty_generation(nodes, u32(draft.file))
      else => true
    }
}

proof fn still_leading_down(before: Store, after: Store, it: Heights) {
  require leads_down(view(before).nodes, it), keeps_entries(before, after)
  claim leads_down(view(after).nodes, it)
}

// One entry has been added, at a height that fits its links.
proof fn adding_height(before: [Node], after: [Node], was: Heights, now: Heights, id: u32) {
  require leads_down(before, was), links.is_linked(before), links.has_grown(before, after)
  require before[id].role is :other, now.of.size == address_count
  require every other: u32 {
    other == id
      or (now.of[other] == was.of[other] and after[other].is_entry() == before[other].is_entry())
  }

  require is_above_its_links(after, now.of, id)
  claim leads_down(after, now)
}

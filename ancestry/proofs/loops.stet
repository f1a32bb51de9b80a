// Why a search that runs out of entries has shown that there would be no loop.

part of loops

// A write in the newest generation of its file.
pub spec fn is_newest(store: Store, write: EntryId) -> Bool {
  nodes = view(store).nodes
  nodes[Int(write)].role is :write and nodes[nodes[Int(write)].file].latest == u32(write)
}

spec fn holds(visited: Set<EntryId>, id: u32) -> Bool { id >= 8 and visited.has(EntryId(id)) }

spec fn extends(visited: Set<EntryId>, before: Set<EntryId>) -> Bool {
  visited.size >= before.size
    and (every i in 0..before.size { visited.key_at(i) == before.key_at(i) })
    and every id in before { visited.has(id) }
}

// However heights are given, this entry is lower than `start`, or is in its generation.
spec fn is_behind(nodes: [Node], id: u32, start: u32) -> Bool {
  opaque
  every heights: Heights {
    if leads_down(nodes, heights) {
      heights.of[id] < heights.of[start]
        or (heights.of[id] == heights.of[start]
          and (id == start or nodes[id].shares_generation(nodes[start])))
    }
  }
}

// The links that a climb follows from an entry.
spec fn is_step_up(nodes: [Node], from: u32, to: u32) -> Bool {
  require nodes.size == address_count

  it = nodes[from]
  to != 0
    and (to == it.earlier
      or to == it.origin
      or (to == it.later and it.shares_generation(nodes[to])))
}

proof fn staying_behind(nodes: [Node], from: u32, start: u32) {
  require nodes.size == address_count,
    is_linked(nodes),
    nodes[from].is_entry(),
    is_behind(nodes, from, start)
  claim every to: u32 {
    if is_step_up(nodes, from, to) { is_behind(nodes, to, start) }
  }
}

spec fn was_climbed(nodes: [Node], visited: Set<EntryId>, id: u32) -> Bool {
  require nodes.size == address_count

  it = nodes[id]
  (it.earlier == 0 or holds(visited, it.earlier))
    and (it.origin == 0 or holds(visited, it.origin))
    and (not is_step_up(nodes, id, it.later) or holds(visited, it.later))
}

// The second climb found nothing of the write's generation, and stopped only at what's behind it.
proof fn sources_are_clear(
  nodes: [Node],
  behind: Set<EntryId>,
  visited: Set<EntryId>,
  read: u32,
  write: u32,
) {
  require nodes.size == address_count, is_linked(nodes), is_layered(nodes)

  spec goal = nodes[write]

  require nodes[read].role is :read, goal.role is :write, nodes[goal.file].latest == write
  require holds(visited, read), holds(behind, write)
  require every id: u32 {
    if holds(behind, id) { is_behind(nodes, id, write) }
  }

  require every id: u32 {
    if holds(visited, id) and not holds(behind, id) {
      was_climbed(nodes, visited, id)
        and not (nodes[id].file == goal.file and nodes[id].generation == goal.generation)
    }
  }

  claim can_follow(nodes, read, write)

  prove every heights: Heights {
    if leads_down(nodes, heights) { can_follow(nodes, read, write) }
  } by {
    upper = range_list(0, address_count).map(
      id => heights.of[id] >= heights.of[write]
        and (holds(behind, u32(id)) or not holds(visited, u32(id)))
    )
    prove every id: u32 {
      if holds(behind, id) and upper[id] { nodes[id].shares_generation(goal) }
    }

    lifting(nodes, upper, read, write)
  }
}

// Everything that leads straight to this entry has been visited, and so has its generation's
// write before it.
spec fn was_descended(it: View, visited: Set<EntryId>, id: u32) -> Bool {
  node = it.nodes[id]
  (node.later == 0 or holds(visited, node.later))
    and (not continues_generation(it.nodes, id) or holds(visited, node.earlier))
    and every other: u32 {
      if it.siblings[other].owner == id { holds(visited, other) }
    }
}

proof fn descendants_are_clear(store: Store, visited: Set<EntryId>, read: u32, write: u32) {
  require is_sound(store), holds(visited, write), not holds(visited, read)
  require every id in visited { was_descended(view(store), visited, u32(id)) }
  claim can_follow(view(store).nodes, read, write)

  nodes = view(store).nodes
  upper = range_list(0, address_count).map(id => holds(visited, u32(id)))
  prove every id: u32 { is_upper_at(nodes, upper, id) } by {
    prove has_its_links(nodes, id)
    prove view(store).siblings[id].owner == nodes[id].origin
  }

  lifting(nodes, upper, read, write)
}

// Why the ancestry has no loop. Each entry can be given a height, so that all the writes in a
// generation are level, and every other link leads down.

import ../../storage/records { address_count }
import ./links { can_add, has_its_links, is_linked, with_entry }
import ./view { Node }

pub spec data Heights { of: List<Int> }

pub spec fn is_layered(nodes: [Node]) -> Bool {
  opaque
  has_unbroken_generations(nodes) and any heights: Heights { leads_down(nodes, heights) }
}

pub spec fn leads_down(nodes: [Node], heights: Heights) -> Bool {
  opaque

  claim if result {
    nodes.size == address_count and heights.of.size == address_count
  }

  nodes.size == address_count
    and heights.of.size == address_count
    and every id: u32 { is_above_its_links(nodes, heights.of, id) }
}

pub spec fn is_above_its_links(nodes: [Node], heights: [Int], id: u32) -> Bool {
  require nodes.size == address_count, heights.size == address_count

  it = nodes[id]
  if it.is_entry() {
    (it.origin == 0 or heights[it.origin] < heights[id])
      and if continues_generation(nodes, id) {
        heights[it.earlier] == heights[id]
      } else {
        it.earlier == 0 or heights[it.earlier] < heights[id]
      }
  }
}

pub spec fn continues_generation(nodes: [Node], id: u32) -> Bool {
  require nodes.size == address_count

  nodes[id].earlier != 0 and nodes[id].shares_generation(nodes[nodes[id].earlier])
}

// A generation has only one first write, so its writes are all in one stretch of one chain.
pub spec fn has_unbroken_generations(nodes: [Node]) -> Bool {
  opaque
  nodes.size == address_count and every a: u32 {
    every b: u32 {
      if a != b and nodes[a].shares_generation(nodes[b]) {
        continues_generation(nodes, a) or continues_generation(nodes, b)
      }
    }
  }
}

// A write's generation can be given this read as a source, without making a loop.
pub spec fn can_follow(nodes: [Node], read: u32, write: u32) -> Bool {
  opaque
  any heights: Heights {
    leads_down(nodes, heights) and heights.of[read] < heights.of[write]
  }
}

// No write is in the generation that a file has started.
pub spec fn has_empty_generation(nodes: [Node], file: u32) -> Bool {
  require nodes.size == address_count

  every it in nodes {
    if it.role is :write and it.file == file { it.generation < nodes[file].generation }
  }
}

// A new write either begins a generation, or brings it no source that descends from it.
pub spec fn makes_no_loop(nodes: [Node], it: Node) -> Bool {
  require nodes.size == address_count

  if it.role is :write {
    if it.earlier == 0 {
      has_empty_generation(nodes, it.file)
    } else if it.origin != 0 and it.shares_generation(nodes[it.earlier]) {
      can_follow(nodes, it.origin, it.earlier)
    } else {
      true
    }
  }
}

proof fn shown_by(nodes: [Node], heights: Heights) {
  require has_unbroken_generations(nodes), leads_down(nodes, heights)
  claim is_layered(nodes)
}

pub proof fn starting(nodes: [Node]) {
  require nodes.size == address_count, every it in nodes { not it.is_entry() }
  claim is_layered(nodes)

  shown_by(nodes, Heights { of: nodes.map(_ => 0) })
}

// No entry has been added.
pub proof fn keeping(before: [Node], after: [Node]) {
  require before.size == address_count, after.size == address_count
  require is_layered(before), is_linked(after)
  require every id: u32 {
    if after[id].is_entry() { after[id].continues(before[id]) }
  }

  claim is_layered(after)

  prove every id: u32 {
    if after[id].is_entry() {
      continues_generation(after, id) == continues_generation(before, id)
    }
  }
}

pub proof fn adding(nodes: [Node], id: u32, it: Node) {
  require nodes.size == address_count, is_linked(nodes), is_layered(nodes)
  require id != 0, nodes[id].role is :other, can_add(nodes, it), makes_no_loop(nodes, it)

  spec after = with_entry(nodes, id, it)

  claim is_layered(after)

  prove every x: u32 {
    if nodes[x].is_entry() {
      continues_generation(after, x) == continues_generation(nodes, x)
    }
  }

  prove has_unbroken_generations(nodes)
  prove every x: u32 {
    if it.shares_generation(nodes[x]) { continues_generation(after, id) }
  }

  continues = continues_generation(after, id)
  prove continues == (it.earlier != 0 and it.shares_generation(nodes[it.earlier]))
  prove has_unbroken_generations(after)
  prove every heights: Heights {
    if leads_down(nodes, heights)
        and (not continues or it.origin == 0 or heights.of[it.origin] < heights.of[it.earlier]) {
      is_layered(after)
    }
  } by {
    (of_earlier, of_origin) = (heights.of[it.earlier], heights.of[it.origin])
    raised = heights.of.with_item_at(
      id,
      if continues { of_earlier } else { max(of_earlier, of_origin) + 1 },
    )
    prove every x: u32 { is_above_its_links(after, raised, x) } by {
      prove is_above_its_links(nodes, heights.of, x) and has_its_links(nodes, x)
    }

    shown_by(after, Heights { of: raised })
  }
}

// Whatever descends from the upper part is in it, and it doesn't divide a generation.
pub spec fn is_upper_at(nodes: [Node], upper: [Bool], id: u32) -> Bool {
  require nodes.size == address_count, upper.size == address_count

  it = nodes[id]
  if it.is_entry() {
    (if it.origin != 0 and upper[it.origin] { upper[id] })
      and (if it.earlier != 0 and upper[it.earlier] { upper[id] })
      and if continues_generation(nodes, id) and upper[id] { upper[it.earlier] }
  }
}

// If the write is in the upper part and the read isn't, that whole part can be lifted above it.
pub proof fn lifting(nodes: [Node], upper: [Bool], read: u32, write: u32) {
  require nodes.size == address_count, upper.size == address_count, is_layered(nodes)
  require upper[write], not upper[read], every id: u32 { is_upper_at(nodes, upper, id) }
  claim can_follow(nodes, read, write)

  prove every heights: Heights {
    if leads_down(nodes, heights) { can_follow(nodes, read, write) }
  } by {
    lift = max(heights.of[read] - heights.of[write] + 1, 0)
    lifted =
      range_list(0, address_count).map(id => heights.of[id] + if upper[id] { lift } else { 0 })
    prove every id: u32 { is_above_its_links(nodes, lifted, id) }
  }
}

// Two writes in a generation both lead back, on the level, to its one first write.
pub proof fn generation_is_level(nodes: [Node], heights: Heights, a: u32, b: u32) {
  require leads_down(nodes, heights), is_linked(nodes), has_unbroken_generations(nodes)
  require nodes[a].shares_generation(nodes[b])
  decreases nodes[a].serial + nodes[b].serial
  claim heights.of[a] == heights.of[b]

  if continues_generation(nodes, a) {
    generation_is_level(nodes, heights, nodes[a].earlier, b)
  } else if continues_generation(nodes, b) {
    generation_is_level(nodes, heights, a, nodes[b].earlier)
  }
}

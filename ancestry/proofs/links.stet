// The rules about links: each leads to a record that's still there, and only to an older entry.

import ../../storage/records { address_count }
import ./view { Node }

pub spec fn is_linked(nodes: [Node]) -> Bool {
  opaque
  nodes.size == address_count
    and nodes[0].role is :other
    and (every id: u32 { has_its_links(nodes, id) })
    and every id: u32 { has_its_writes(nodes, id) }
}

pub spec fn has_its_links(nodes: [Node], id: u32) -> Bool {
  require nodes.size == address_count

  it = nodes[id]
  if it.is_entry() {
    can_link(nodes, it)
      and it.serial >= 0
      and (it.earlier == 0
        or (nodes[it.earlier].serial < it.serial and nodes[it.earlier].later == id))
      and (it.origin == 0 or nodes[it.origin].serial < it.serial)
      and (it.later == 0 or (nodes[it.later].is_entry() and nodes[it.later].earlier == id))
      and (nodes[it.file].latest == 0 or it.generation <= nodes[nodes[it.file].latest].generation)
  }
}

// An entry's file, `earlier` and `origin` are records of the right kinds, and agree with it.
pub spec fn can_link(nodes: [Node], it: Node) -> Bool {
  require nodes.size == address_count

  (file, earlier, origin) = (nodes[it.file], nodes[it.earlier], nodes[it.origin])
  file.role is :file
    and (it.earlier == 0 or earlier.role == it.role)
    and it.generation <= file.generation
    and if it.role is :read {
      origin.role is :write and origin.file == it.file and origin.generation == it.generation
    } else {
      (it.origin == 0 or origin.role is :read)
        and (it.earlier == 0 or (earlier.file == it.file and earlier.generation <= it.generation))
    }
}

// A file counts its writes, and its latest one ends a chain.
pub spec fn has_its_writes(nodes: [Node], id: u32) -> Bool {
  require nodes.size == address_count

  it = nodes[id]
  latest = nodes[it.latest]
  count_writes(nodes, id) == (if it.role is :file { it.write_count } else { 0 })
    and if it.role is :file and it.latest != 0 {
      latest.role is :write and latest.file == id and latest.later == 0
    }
}

pub spec fn count_writes(nodes: [Node], file: u32) -> Int {
  nodes.count(it => it.role is :write and it.file == file)
}

// A file pins its latest write. A read is pinned only by its own job, while it ends the job's
// chain.
pub spec fn is_pinned(nodes: [Node], pins: [Int]) -> Bool {
  opaque
  nodes.size == address_count and pins.size == address_count and every id: u32 {
    it = nodes[id]
    spare_pins(nodes, pins, id) >= 0
      and (it.role is :write or pins[id] <= Int(it.role is :read and it.later == 0))
  }
}

// The pins on an entry, apart from the one that a file has on its latest write.
pub spec fn spare_pins(nodes: [Node], pins: [Int], id: u32) -> Int {
  require nodes.size == address_count, pins.size == address_count

  pins[id] - Int(nodes[id].role is :write and nodes[nodes[id].file].latest == id)
}

// Records have only been added, and those that were there still say what they did.
pub spec fn has_grown(before: [Node], after: [Node]) -> Bool {
  before.size == address_count
    and after.size == address_count
    and every id: u32 { before[id].role is :other or after[id].continues(before[id]) }
}

// Records have only been freed, and those that are left still say what they did.
pub spec fn has_shrunk(before: [Node], after: [Node]) -> Bool {
  before.size == address_count
    and after.size == address_count
    and every id: u32 { after[id].role is :other or after[id].continues(before[id]) }
}

// Only reads have been added or linked.
pub spec fn has_same_writes(before: [Node], after: [Node]) -> Bool {
  before.size == address_count and after.size == address_count and every id: u32 {
    after[id] == before[id] or (after[id].role is :read and before[id].role is :read | :other)
  }
}

// An entry may be added to the end of a job's chain of reads, or of a file's chain of writes.
pub spec fn can_add(nodes: [Node], it: Node) -> Bool {
  require nodes.size == address_count

  it.is_entry()
    and can_link(nodes, it)
    and it.later == 0
    and if it.role is :read {
      it.earlier == 0 or nodes[it.earlier].later == 0
    } else {
      it.earlier == nodes[it.file].latest and it.generation == nodes[it.file].generation
    }
}

pub spec fn with_entry(nodes: [Node], id: u32, it: Node) -> [Node] {
  require nodes.size == address_count

  chained = with_later(nodes.with_item_at(id, it), it.earlier, id)
  if it.role is :write { with_latest(chained, it.file, id) } else { chained }
}

pub spec fn with_later(nodes: [Node], id: u32, later: u32) -> [Node] {
  require nodes.size == address_count

  if id == 0 { nodes } else { nodes.with_item_at(id, Node { ..nodes[id], later }) }
}

pub spec fn with_latest(nodes: [Node], file: u32, latest: u32) -> [Node] {
  require nodes.size == address_count

  nodes.with_item_at(file, Node { ..nodes[file], write_count: nodes[file].write_count + 1, latest })
}

pub spec fn without_entry(nodes: [Node], id: u32) -> [Node] {
  require nodes.size == address_count

  it = nodes[id]
  var after = with_later(nodes, it.earlier, 0)
  if it.role is :write { after[it.file].write_count -= 1 }
  after.with_item_at(id, Node {})
}

pub proof fn adding(nodes: [Node], id: u32, it: Node) {
  require nodes.size == address_count, is_linked(nodes), can_add(nodes, it)
  require id != 0, nodes[id].role is :other, it.serial >= 0
  require every other in nodes { not other.is_entry() or other.serial < it.serial }

  spec after = with_entry(nodes, id, it)

  claim is_linked(after) and has_grown(nodes, after)

  prove has_its_writes(nodes, it.file) and has_its_links(nodes, it.origin)
  prove has_its_links(after, id)
  prove every x: u32 { x == id or has_its_links(after, x) } by {
    prove has_its_links(nodes, x) and has_its_writes(nodes, nodes[x].file)
  }

  prove every x: u32 { has_its_writes(after, x) } by { prove has_its_writes(nodes, x) }
}

pub proof fn removing(nodes: [Node], id: u32) {
  require nodes.size == address_count, is_linked(nodes)
  require nodes[id].is_entry(), nodes[id].later == 0, nodes[nodes[id].file].latest != id
  require every other in nodes { not other.is_entry() or other.origin != id }

  spec after = without_entry(nodes, id)

  claim is_linked(after) and has_shrunk(nodes, after)

  prove has_its_links(nodes, id)
  prove every x: u32 { has_its_links(after, x) } by {
    prove has_its_links(nodes, x) and has_its_writes(nodes, nodes[x].file)
  }

  prove every x: u32 { has_its_writes(after, x) } by { prove has_its_writes(nodes, x) }
}

// A file record may be added, freed once it has no writes, or changed in the ways that it goes on.
pub spec fn can_become(was: Node, now: Node) -> Bool {
  match (was.role, now.role) {
    (:other, :file) => now.write_count == 0 and now.latest == 0
    (:file, :other) => was.write_count == 0
    (:file, :file) => now.continues(was)
      and now.write_count == was.write_count
      and (now.latest == 0 or now.latest == was.latest)
    else => false
  }
}

pub proof fn changing_file(nodes: [Node], id: u32, now: Node) {
  require nodes.size == address_count, is_linked(nodes), id != 0, can_become(nodes[id], now)

  spec after = nodes.with_item_at(id, now)

  claim is_linked(after)
}

pub proof fn adding_pins(nodes: [Node], pins: [Int], id: u32, it: Node) {
  require nodes.size == address_count, pins.size == address_count
  require is_linked(nodes),
    is_pinned(nodes, pins),
    can_add(nodes, it),
    id != 0,
    nodes[id].role is :other
  require it.role is :write or it.earlier == 0 or pins[it.earlier] >= 1

  spec after = with_entry(nodes, id, it)
  spec moved = with_pin_moved(pins, it.earlier, id)

  claim is_pinned(after, moved)
  claim every x: u32 {
    spare_pins(after, moved, x) - spare_pins(nodes, pins, x)
      == if it.role is :write { 0 } else { Int(x == id) - Int(x != 0 and x == it.earlier) }
  }

  prove every x: u32 { has_its_links(nodes, x) }
}

pub spec fn with_pin_moved(pins: [Int], from: u32, to: u32) -> [Int] {
  require pins.size == address_count

  var after = pins.with_item_at(to, 1)
  if from != 0 { after[from] -= 1 }
  after
}

pub proof fn removing_pins(nodes: [Node], pins: [Int], id: u32) {
  require nodes.size == address_count, pins.size == address_count
  require is_linked(nodes), is_pinned(nodes, pins), nodes[id].is_entry(), pins[id] == 0

  spec after = without_entry(nodes, id)

  claim nodes[nodes[id].file].latest != id and is_pinned(after, pins)
  claim every x: u32 { spare_pins(after, pins, x) == spare_pins(nodes, pins, x) }

  prove has_its_links(nodes, id) and has_its_writes(nodes, nodes[id].file)
}

pub proof fn changing_file_pins(nodes: [Node], pins: [Int], id: u32, now: Node) {
  require nodes.size == address_count, pins.size == address_count
  require is_linked(nodes), is_pinned(nodes, pins), id != 0, can_become(nodes[id], now)

  spec after = nodes.with_item_at(id, now)
  spec is_let_go = nodes[id].role is :file and now.role is :file and now.latest == 0

  claim is_pinned(after, pins)
  claim every x: u32 {
    spare_pins(after, pins, x)
      == spare_pins(nodes, pins, x) + Int(is_let_go and x != 0 and x == nodes[id].latest)
  }
}

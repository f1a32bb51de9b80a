// The rule about marks: an entry's freshness is just what its own state and its two links call
// for. A change upsets that, and `spread` works through a list until it's true again.

import ../../storage/records { address_count }
import ../freshness { Freshness }
import ../layout { EntryId }
import ./links { has_its_links, is_linked }
import ./view { Mark, Node }

pub spec fn is_marked(nodes: [Node], marks: [Mark]) -> Bool {
  opaque
  nodes.size == address_count
    and marks.size == address_count
    and marks[0].freshness is :fresh
    and every id: EntryId {
      if nodes[Int(id)].is_entry() { marks[Int(id)].freshness == due_at(nodes, marks, id) }
    }
}

// The mark that spares just the files that both of these do.
pub spec fn worse(a: Freshness, b: Freshness) -> Freshness {
  if covers(a, b) { return a }
  if covers(b, a) { return b }
  :replaced(pair) = a else return :stale
  if spares(b, u32(pair.low)) { return :only_changed(pair.low) }
  if spares(b, u32(pair.high)) { :only_changed(pair.high) } else { :stale }
}

spec fn spares(mark: Freshness, file: u32) -> Bool {
  mark is :fresh
    or (mark is :only_changed(one) and u32(one) == file)
    or (mark is :replaced(pair) and (u32(pair.low) == file or u32(pair.high) == file))
}

// What a cause does to an entry that depends on it.
pub spec fn effect(it: Node, cause: Freshness) -> Freshness {
  if it.role is :read { cause } else if spares(cause, it.file) { :fresh } else { :stale }
}

// The freshness that an entry should have, given the marks on its two links.
pub spec fn due(marks: [Mark], it: Node, own: Freshness) -> Freshness {
  require marks.size == address_count

  worse(
    worse(effect(it, own), effect(it, marks[it.earlier].freshness)),
    effect(it, marks[it.origin].freshness),
  )
}

pub spec fn due_at(nodes: [Node], marks: [Mark], id: EntryId) -> Freshness {
  require nodes.size == address_count, marks.size == address_count

  due(marks, nodes[Int(id)], marks[Int(id)].own)
}

// The first is at least as bad as the second.
spec fn covers(a: Freshness, b: Freshness) -> Bool {
  b is :fresh or a is :stale or a == b or (a is :only_changed(file) and spares(b, u32(file)))
}

// An entry has taken account of a cause, or it's on the list to.
spec fn is_heeded(
  it: Node,
  mark: Mark,
  work: [(EntryId, Freshness)],
  id: EntryId,
  cause: Freshness,
) -> Bool {
  covers(mark.freshness, effect(it, cause)) or work.has((id, cause))
}

spec fn is_settling_at(
  nodes: [Node],
  marks: [Mark],
  work: [(EntryId, Freshness)],
  id: EntryId,
) -> Bool {
  require nodes.size == address_count, marks.size == address_count

  (it, mark) = (nodes[Int(id)], marks[Int(id)])
  if it.is_entry() {
    covers(due_at(nodes, marks, id), mark.freshness)
      and is_heeded(it, mark, work, id, mark.own)
      and is_heeded(it, mark, work, id, marks[it.earlier].freshness)
      and is_heeded(it, mark, work, id, marks[it.origin].freshness)
  }
}

spec fn is_called_for(nodes: [Node], marks: [Mark], task: (EntryId, Freshness)) -> Bool {
  require nodes.size == address_count, marks.size == address_count

  it = nodes[Int(task.0)]
  it.is_entry() and covers(due_at(nodes, marks, task.0), effect(it, task.1))
}

// No mark or task is needless, and each mark that's missing is on the list.
pub spec fn is_settling(nodes: [Node], marks: [Mark], work: [(EntryId, Freshness)]) -> Bool {
  opaque
  nodes.size == address_count
    and marks.size == address_count
    and marks[0].freshness is :fresh
    and (every id: EntryId { is_settling_at(nodes, marks, work, id) })
    and every task in work { is_called_for(nodes, marks, task) }
}

pub proof fn unsettling(nodes: [Node], marks: [Mark], read: EntryId, cause: Freshness) {
  require nodes.size == address_count, marks.size == address_count, is_marked(nodes, marks)
  require nodes[Int(read)].role is :read, covers(cause, marks[Int(read)].own)

  spec after = marks.with_item_at(Int(read), Mark { ..marks[Int(read)], own: cause })

  claim is_settling(nodes, after, [(read, cause)])
}

pub proof fn settled(nodes: [Node], marks: [Mark]) {
  require is_settling(nodes, marks, [])
  claim is_marked(nodes, marks)
}

pub spec fn depends_on(nodes: [Node], id: EntryId, parent: EntryId) -> Bool {
  require nodes.size == address_count

  it = nodes[Int(id)]
  it.is_entry() and (it.earlier == u32(parent) or it.origin == u32(parent))
}

// The list still has the rest of its tasks, and any new one passes a mark on from its parent.
pub spec fn passes_on(
  nodes: [Node],
  rest: [(EntryId, Freshness)],
  work: [(EntryId, Freshness)],
  parent: EntryId,
  freshness: Freshness,
) -> Bool {
  require nodes.size == address_count

  (every task in rest { work.has(task) }) and every task in work {
    rest.has(task) or (task.1 == freshness and depends_on(nodes, task.0, parent))
  }
}

// One task has been done. If that changed a mark, all that depends on it is now on the list.
pub proof fn settling(
  nodes: [Node],
  marks: [Mark],
  rest: [(EntryId, Freshness)],
  id: EntryId,
  cause: Freshness,
  work: [(EntryId, Freshness)],
) {
  require nodes.size == address_count, marks.size == address_count

  spec mark = marks[Int(id)]
  spec freshness = worse(mark.freshness, effect(nodes[Int(id)], cause))
  spec after = marks.with_item_at(Int(id), Mark { ..mark, freshness })

  require is_settling(nodes, marks, rest + [(id, cause)]),
    passes_on(nodes, rest, work, id, freshness)
  require freshness == mark.freshness or every other: EntryId {
    if depends_on(nodes, other, id) { work.has((other, freshness)) }
  }

  claim is_settling(nodes, after, work)

  before = rest + [(id, cause)]
  prove is_called_for(nodes, marks, (id, cause))
  prove every x: EntryId { covers(due_at(nodes, after, x), due_at(nodes, marks, x)) }
  prove every x: EntryId { is_settling_at(nodes, after, work, x) } by {
    prove is_settling_at(nodes, marks, before, x)
    prove covers(due_at(nodes, after, x), due_at(nodes, marks, x))
  }
}

// An entry has been added with the mark that's due, or freed, or else no entry has changed.
pub proof fn keeping(was: [Node], marks: [Mark], now: [Node], id: u32, mark: Mark) {
  require was.size == address_count, marks.size == address_count, now.size == address_count
  require is_marked(was, marks), is_linked(was), is_linked(now), id != 0
  require every x: u32 { x == id or not now[x].is_entry() or now[x].continues(was[x]) }
  require if now[id].is_entry() {
    not was[id].is_entry() and mark.freshness == due(marks, now[id], mark.own)
  }

  spec after = marks.with_item_at(id, mark)

  claim is_marked(now, after)
}

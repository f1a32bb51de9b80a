// Answers "in what order should these be redone?"

import graph { Graph }
import ../storage/records { Store }
import ./layout { EntryId }

// Given the latest writes of some files, returns their positions, ordered so that each file comes
// after those that it was made from. Files that were made from each other come together.
pub fn order(store: Store, writes: [EntryId]) -> List<Size> {
  // An entry's node is its position here, so the given writes are the first nodes.
  var nodes = Map.of(writes, write => (write, ())), needs = Graph.new()
  while needs.node_count < nodes.size {
    entry = store.get(nodes.key_at(needs.node_count))

    // A job that's run again will read its inputs as they are now, and not as they were.
    present = if entry.kind is :read { store.get(entry.file).latest } else { none }
    for needed in [entry.earlier, entry.origin, present] {
      if needed is some(id) { needs.add(nodes.position_or_insert(id, ())) }
    }

    needs.end_node()
  }

  needs.strongly_connected_components().order
    .filter(node => node < writes.size)
    .map(node => Size(node))
}

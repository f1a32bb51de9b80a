// Answers "in what order should these be redone?"

import graph { Graph }
import ../storage/records { Store }
import ./layout { EntryId, FileId }

// Given the latest writes of some files, returns their positions, ordered so that each file comes
// after those that it was made from. Files that feed each other in a circle come together, each
// after those whose present contents it was made from. `present` gives the write that a job would
// find if it went back for a file that it once read.
pub fn order(store: Store, writes: [EntryId], present: fn(FileId) -> EntryId?) -> List<Size> {
  // An entry's node is its position here, so the given writes are the first nodes.
  var nodes = Map.of(writes, write => (write, ()))
  var ancestry = Graph.new(), needs = Graph.new()
  while needs.node_count < nodes.size {
    entry = store.get(nodes.key_at(needs.node_count))
    for parent in [entry.earlier, entry.origin] {
      node = nodes.position_or_insert(parent else continue, ())
      ancestry.add(node)
      needs.add(node)
    }

    // A job that's run again will read its inputs as they are now, and not as they were. Only these
    // links can make a circle.
    if entry.kind is :read and present(entry.file) is some(write) {
      needs.add(nodes.position_or_insert(write, ()))
    }

    ancestry.end_node()
    needs.end_node()
  }

  components = needs.strongly_connected_components()

  // allow(slow-guard): the starts are checked just once, which costs less than the search.
  ancestry.postorder(List.filled_by(writes.size, node => node))
    .filter(node => node < writes.size)
    .sorted_by(node => components.labels[node])
    .map(node => Size(node))
}

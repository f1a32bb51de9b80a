// The rule about changes: a read watches its file until that changes, and is then marked for good.

import ../../storage/records { address_count }
import ./lists { Member }
import ./view { Node }

// `seen` is how many times each read's file had changed when it was read.
pub spec fn is_watched(nodes: [Node], watchers: [Member], seen: [Int]) -> Bool {
  opaque
  nodes.size == address_count
    and watchers.size == address_count
    and seen.size == address_count
    and every id: u32 {
      watches_rightly(nodes, nodes[id], watchers[id].owner, seen[id])
    }
}

pub spec fn watches_rightly(nodes: [Node], it: Node, watched: u32, seen: Int) -> Bool {
  require nodes.size == address_count

  changes = nodes[it.file].changes
  if it.role is :read {
    seen <= changes and watched == if seen == changes { it.file } else { 0 }
  } else {
    watched == 0
  }
}

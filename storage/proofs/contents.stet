// Why adding a leaf to a tree takes just the blocks that `blocks_for` allows for it.

part of contents

spec fn tree_height(leaves: Int) -> Int {
  decreases leaves
  claim result >= 0

  if leaves <= 1 { 0 } else { 1 + tree_height((leaves + fanout - 1) / fanout) }
}

spec fn is_first(leaf: Int, level: Int) -> Bool {
  level <= 0 or (leaf % fanout == 0 and is_first(leaf / fanout, level - 1))
}

// How many of a leaf's ancestors below this level have it as their first leaf, counting itself.
spec fn firsts_below(leaf: Int, level: Int) -> Int {
  claim result >= 0

  if level <= 0 {
    0
  } else {
    firsts_below(leaf, level - 1) + Int(is_first(leaf, level - 1))
  }
}

proof fn firsts_of_parent(leaf: Int, level: Int) {
  require leaf >= 0, level >= 0
  claim firsts_below(leaf, level + 1)
    == 1 + if leaf % fanout == 0 { firsts_below(leaf / fanout, level) } else { 0 }
}

proof fn one_more_leaf(leaf: Int) {
  require leaf >= 0
  decreases leaf

  spec height = tree_height(leaf + 1)
  spec has_new_root = leaf == 0 or height > tree_height(leaf)

  claim tree_size(leaf + 1) == tree_size(leaf) + Int(has_new_root) + firsts_below(leaf, height)

  if leaf > 1 {
    one_more_leaf(leaf / fanout)
    firsts_of_parent(leaf, height - 1)
  }
}

proof fn more_leaves(few: Int, many: Int) {
  require 0 <= few <= many
  decreases many
  claim tree_size(few) <= tree_size(many)

  if few > 1 {
    more_leaves((few + fanout - 1) / fanout, (many + fanout - 1) / fanout)
  }
}

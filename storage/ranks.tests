test "each address keeps the last rank that it was given" (changes: List<(u8, Int)>) {
  var ranks = Ranks.new(), expected = Map<Id<()>, Int>()
  for (offset, rank) in changes {
    id = Id<()>(u32(offset) + 8)
    ranks.set(id, rank)
    expected[id] = rank
    expect expected.all((each_id, its_rank) => ranks.get(each_id) == its_rank)
  }
}

// A number for each record's address, kept in ordinary memory. The ancestry puts its entries in
// order by these, as ancestry/loops.stet explains.

import ./records { Id, address_count, slots_per_block }

type Page = [Int; slots_per_block]

// A block gets a page when one of its records is first ranked, so contents take little memory here.
pub type Ranks { pages: List<Box<Page>?> = [] }

pub fn Ranks.new() -> Ranks { Ranks {} }

pub spec fn Ranks.all(self) -> List<Int> {
  opaque

  claim result.size == address_count

  range_list(0, address_count).map(address => {
    page = @pages.get(address / slots_per_block) else none
    if page is some(ranks) { ranks.value[address % slots_per_block] } else { 0 }
  })
}

// A record's rank has to have been set.
pub fn Ranks.get<R>(self, id: Id<R>) -> Int {
  claim result == @all()[Int(id)]

  page = @pages[Int(id) / slots_per_block] else panic("the record has a rank")
  page.value[Int(id) % slots_per_block]
}

pub fn Ranks.set<R>(edit self, id: Id<R>, rank: Int) {
  claim @all() == (old self).all().with_item_at(Int(id), rank)

  block = Int(id) / slots_per_block
  @pages.grow_to(block + 1, none)
  if @pages[block] is none { @pages[block] = Box.of([0; slots_per_block]) }
  if edit @pages[block] is some(page) { page.value[Int(id) % slots_per_block] = rank }
}

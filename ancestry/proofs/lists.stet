// Doubly linked lists, as proofs see them. Both kinds of list in the ancestry are like this: an
// entry's dependents, and a file's watchers.

import ../../storage/records { address_count }

// There's one of these for each address, and 0 stands for none. `owner` is the record whose list
// this one is in, and `first` begins this one's own list.
pub spec data Member {
  owner: u32 = 0,
  previous: u32 = 0,
  next: u32 = 0,
  serial: Int = 0,
  first: u32 = 0,
}

// Each list has just the members that name its owner, newest first.
pub spec fn is_listed(members: [Member]) -> Bool {
  opaque
  members.size == address_count
    and (every id: u32 { has_its_first(members, id) })
    and (every id: u32 { has_its_neighbors(members, id) })
    and every id: u32 {
      every other: u32 { does_not_skip(members, id, other) }
    }
}

spec fn has_its_first(members: [Member], id: u32) -> Bool {
  require members.size == address_count

  first = members[id].first
  first == 0 or (id != 0 and members[first].owner == id and members[first].previous == 0)
}

spec fn has_its_neighbors(members: [Member], id: u32) -> Bool {
  require members.size == address_count

  it = members[id]
  first = members[it.owner].first
  (next, previous) = (members[it.next], members[it.previous])
  it.owner == 0
    or (id != 0
      and first != 0
      and it.serial <= members[first].serial
      and (it.next == 0
        or (next.owner == it.owner and next.previous == id and next.serial < it.serial))
      and if it.previous == 0 {
        first == id
      } else {
        previous.owner == it.owner and previous.next == id
      })
}

spec fn does_not_skip(members: [Member], id: u32, other_id: u32) -> Bool {
  require members.size == address_count

  (it, other) = (members[id], members[other_id])
  if it.owner != 0 and other.owner == it.owner and other_id != id and other.serial <= it.serial {
    it.next != 0 and other.serial <= members[it.next].serial
  }
}

// Points the rest of a list at its new first member.
pub spec fn joined(members: [Member], owner: u32, id: u32, next: u32) -> [Member] {
  require members.size == address_count

  var after = members
  if next != 0 { after[next].previous = id }
  after[owner].first = id
  after
}

// Points a member's neighbors past it.
pub spec fn left(members: [Member], owner: u32, previous: u32, next: u32) -> [Member] {
  require members.size == address_count

  var after = members
  if next != 0 { after[next].previous = previous }
  if previous == 0 { after[owner].first = next } else { after[previous].next = next }
  after
}

// Stores a member, and puts it at the front of its owner's list if it has an owner.
pub spec fn with_member(members: [Member], id: u32, it: Member) -> [Member] {
  require members.size == address_count

  stored = members.with_item_at(id, it)
  if it.owner == 0 { stored } else { joined(stored, it.owner, id, it.next) }
}

pub spec fn without_member(members: [Member], id: u32) -> [Member] {
  require members.size == address_count

  it = members[id]
  rest = if it.owner == 0 { members } else { left(members, it.owner, it.previous, it.next) }
  rest.with_item_at(id, Member {})
}

pub proof fn joining(members: [Member], id: u32, it: Member) {
  require members.size == address_count, is_listed(members)
  require id != 0, members[id] == Member {}, it.owner != id, it.first == 0
  require it.owner == 0 or (it.previous == 0 and it.next == members[it.owner].first)
  require every other in members { other.owner == 0 or other.serial < it.serial }
  claim is_listed(with_member(members, id, it))

  after = with_member(members, id, it)
  prove has_its_first(members, it.owner) and has_its_neighbors(members, it.next)
  prove every x: u32 { has_its_first(after, x) } by { prove has_its_first(members, x) }
  prove every x: u32 { has_its_neighbors(after, x) } by { prove has_its_neighbors(members, x) }
  prove every x: u32 {
    every y: u32 { does_not_skip(after, x, y) }
  } by {
    prove does_not_skip(members, x, y)
    prove has_its_neighbors(members, x) and has_its_neighbors(members, y)
  }
}

pub proof fn leaving(members: [Member], id: u32) {
  require members.size == address_count, is_listed(members), members[id].first == 0
  claim is_listed(without_member(members, id))

  it = members[id]
  after = without_member(members, id)
  prove has_its_neighbors(members, id)
  prove has_its_neighbors(members, it.next) and has_its_neighbors(members, it.previous)
  prove every x: u32 { has_its_first(after, x) } by { prove has_its_first(members, x) }
  prove every x: u32 { has_its_neighbors(after, x) } by {
    prove has_its_neighbors(members, x) and does_not_skip(members, id, x)
  }

  prove every x: u32 {
    every y: u32 { does_not_skip(after, x, y) }
  } by {
    prove does_not_skip(members, x, y) and does_not_skip(members, id, y)
    prove has_its_neighbors(members, x)
  }
}

pub proof fn is_empty(members: [Member], id: u32) {
  require members.size == address_count, is_listed(members), id != 0, members[id].first == 0
  claim every x: u32 { members[x].owner != id }
}

pub proof fn neighbors(members: [Member], id: u32) {
  require members.size == address_count, is_listed(members)
  claim has_its_first(members, id) and has_its_neighbors(members, id)
}

// A walk along an owner's list has yet to reach this member, if `next` is where it has got to.
pub spec fn is_ahead(members: [Member], next: u32, id: u32) -> Bool {
  require members.size == address_count

  next != 0 and members[id].serial <= members[next].serial
}

// A walk starts with every member ahead of it.
pub proof fn starting_walk(members: [Member], owner: u32) {
  require members.size == address_count, is_listed(members), owner != 0

  spec first = members[owner].first

  claim first == 0 or members[first].owner == owner
  claim every id: u32 {
    if members[id].owner == owner { is_ahead(members, first, id) }
  }
}

// A step passes only the member that it leaves.
pub proof fn walking(members: [Member], at: u32) {
  require members.size == address_count, is_listed(members), members[at].owner != 0

  spec it = members[at]

  claim it.next == 0 or members[it.next].owner == it.owner

  claim every id: u32 {
    if members[id].owner == it.owner {
      is_ahead(members, it.next, id) == (id != at and is_ahead(members, at, id))
    }
  }
}

// Lets go of all the members of one list at once, as a change to a file does.
pub spec fn emptied(members: [Member], owner: u32) -> [Member] {
  require members.size == address_count

  after = members.map(it => if it.owner == owner { Member { ..it, owner: 0 } } else { it })
  after.with_item_at(owner, Member { ..after[owner], first: 0 })
}

pub proof fn emptying(members: [Member], owner: u32) {
  require members.size == address_count, is_listed(members)
  claim is_listed(emptied(members, owner))
}

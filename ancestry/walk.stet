// Goes through some entries and all that they descend from, each after those that it leads to. An
// ancestry can be far deeper than the stack, so this keeps a list of its own.

import ../storage/records { Store }
import ./layout { Entry, EntryId }

pub type Walk { waiting: List<EntryId> }

pub fn Walk.new(take starts: List<EntryId>) -> Walk { Walk { waiting: starts } }

// Returns an entry whose `earlier` and `origin` are both done. The caller has to add it to `done`
// before asking for the next. A start is returned even if it was done already.
pub inline fn Walk.next<V>(edit self, store: Store, done: Map<EntryId, V>) -> (EntryId, Entry)? {
  claim if result is some((id, entry)) { store.find(id) == entry }

  while @waiting.pop() is some(id) {
    entry = store.get(id)
    if entry.earlier is some(earlier) and not done.has(earlier) {
      @waiting.extend([id, earlier])
    } else if entry.origin is some(origin) and not done.has(origin) {
      @waiting.extend([id, origin])
    } else {
      return (id, entry)
    }
  }

  none
}

// The terms that the tree's claims use.
part of tree

pub spec fn Tree.has(self, entry: Entry) -> Bool { is_among(@groups, entry) }

pub spec fn Tree.has_key(self, key: Key) -> Bool {
  opaque

  any entry: Entry { @has(entry) and entry.key == key }
}

spec fn is_among<T: Member>(members: [T], entry: Entry) -> Bool {
  any member in members { member.has(entry) }
}

spec fn are_in_order<T: Member>(members: [T]) -> Bool {
  every later in 0..members.size {
    every earlier in 0..later { members[earlier].last_key() < members[later].first_key() }
  }
}

spec fn are_within<T: Member>(members: [T], first: Key, last: Key) -> Bool {
  every member in members { first <= member.first_key() and member.last_key() <= last }
}

spec fn keep_within<T: Member>(members: [T], before: [T]) -> Bool {
  every first: Key, last: Key {
    if are_within(before, first, last) { are_within(members, first, last) }
  }
}

pub spec fn Summary.covers(self, inner: Summary) -> Bool {
  @extent.covers(inner.extent) and inner.mask & ~@mask == 0
}

// A group that holds this object might not be open.
pub spec fn may_be_skipped(object: Object, is_open: pure fn(Summary) -> Bool) -> Bool {
  opaque

  any summary: Summary { summary.covers(Summary.of(object)) and not is_open(summary) }
}

spec fn has_distinct_ids<T: Member>(member: T) -> Bool {
  every a: Entry, b: Entry {
    if member.has(a) and member.has(b) and a.key.id == b.key.id { a.key == b.key }
  }
}

spec fn have_distinct_ids<T: Member>(members: [T]) -> Bool {
  every a: Entry, b: Entry {
    if is_among(members, a) and is_among(members, b) and a.key.id == b.key.id { a.key == b.key }
  }
}

pub spec fn Tree.has_distinct_ids(self) -> Bool {
  every a: Key, b: Key {
    if @has_key(a) and @has_key(b) and a.id == b.id { a == b }
  }
}

// A list went from `before` to `after` by collecting from the first `count` members.
spec fn are_collected<T: Member>(
  members: [T],
  count: Int,
  is_open: pure fn(Summary) -> Bool,
  is_wanted: pure fn(Object) -> Bool,
  before: [u32],
  after: [u32],
) -> Bool {
  count <= members.size
    and (every id: u32 { after.count_of(id) >= before.count_of(id) })
    and (every id: u32 {
      if after.count_of(id) > before.count_of(id) {
        any at in 0..count {
          any entry: Entry {
            members[at].has(entry) and entry.key.id == id and is_wanted(entry.object)
          }
        }
      }
    })
    and (every at in 0..count {
      every entry: Entry {
        if members[at].has(entry)
            and is_wanted(entry.object)
            and not may_be_skipped(entry.object, is_open) {
          after.count_of(entry.key.id) > before.count_of(entry.key.id)
        }
      }
    })
    and if are_in_order(members) and have_distinct_ids(members) {
      every id: u32 { after.count_of(id) <= before.count_of(id) + 1 }
    }
}

proof fn ids_are_apart<T: Member>(members: [T], at: Size) {
  require at < members.size, are_in_order(members), have_distinct_ids(members)

  claim has_distinct_ids(members[at])
  claim every earlier in 0..at {
    every a: Entry, b: Entry {
      if members[earlier].has(a) and members[at].has(b) { a.key.id != b.key.id }
    }
  }
}

// Collecting from a group's members counts as collecting from that group.
proof fn one_more_is_collected<T: Member>(
  groups: [Group<T>],
  at: Size,
  is_open: pure fn(Summary) -> Bool,
  is_wanted: pure fn(Object) -> Bool,
  at_start: [u32],
  before: [u32],
  after: [u32],
) {
  require at < groups.size, are_collected(groups, at, is_open, is_wanted, at_start, before)
  require are_collected(
    groups[at].members,
    groups[at].members.size,
    is_open,
    is_wanted,
    before,
    after,
  )

  claim are_collected(groups, at + 1, is_open, is_wanted, at_start, after)

  prove if are_in_order(groups) and have_distinct_ids(groups) {
    every id: u32 { after.count_of(id) <= at_start.count_of(id) + 1 }
  } by {
    ids_are_apart(groups, at)
    prove have_distinct_ids(groups[at].members)
  }
}

proof fn entries_have_keys(tree: Tree) {
  claim every entry: Entry {
    if tree.has(entry) { tree.has_key(entry.key) }
  }

  claim if tree.has_distinct_ids() { have_distinct_ids(tree.groups) }
}

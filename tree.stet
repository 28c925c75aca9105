// A B-tree of objects, in the order of their keys. Each group knows the extent and the layers of
// all that's in it, so a search can pass over whole neighborhoods.
//
// Its shape depends little on the order of the changes, and no change touches more than a few
// groups on each level.
part proofs/tree

import ./extent { Extent, nowhere }
import ./key { Key }
import ./object { Object }

// A group is split when it reaches `full_size`, and joins a neighbor when it's under `least_size`.
const full_size = 16
const least_size = full_size / 4

// The height is fixed, so nothing recurses, and the top list grows as it needs to. It has a group
// for every 100,000 objects or so.
type Top = Group<Group<Group<Group<Group<Entry>>>>>

pub type Tree { groups: List<Top> }
  claim are_in_order(@groups)

pub data Entry { key: Key, object: Object }

// The keys inside are from `first` to `last`, though those two may have been removed. `members` is
// given no spare room, which would double the memory that a long series of changes takes.
type Group<T: Member> { first: Key, last: Key, summary: Summary, members: List<T> }
  claim @first <= @last, are_in_order(@members), are_within(@members, @first, @last)
  claim every entry: Entry {
    if is_among(@members, entry) { @summary.covers(Summary.of(entry.object)) }
  }

// `mask` has each layer that any of the objects is on.
pub data Summary { extent: Extent, mask: u32 }

const no_objects = Summary { extent: nowhere, mask: 0 }

inline fn Summary.of(object: Object) -> Summary {
  Summary { extent: Extent.of(object), mask: object.mask }
}

inline fn Summary.union(self, other: Summary) -> Summary {
  claim result.covers(self), result.covers(other)

  Summary { extent: @extent.union(other.extent), mask: @mask | other.mask }
}

// An entry, or a group. The calls that end in `among` work on a list of them that's in order.
trait Member: Owned + Copy {
  const is_entry: Bool

  first_key(self) -> Key

  last_key(self) -> Key
    claim @first_key() <= result

  summarize(self) -> Summary

  spec has(self, entry: Entry) -> Bool
    claim if result {
      @first_key() <= entry.key <= @last_key() and @summarize().covers(Summary.of(entry.object))
    }

  // Adds the ids of the objects that are wanted, except in the groups that aren't open.
  collect_among(
    members: [Self],
    is_open: pure fn(Summary) -> Bool,
    is_wanted: pure fn(Object) -> Bool,
    edit ids: List<u32>,
  )
    claim are_collected(members, members.size, is_open, is_wanted, old ids, ids)

  find_among(members: [Self], key: Key) -> Object?
    proved require are_in_order(members)
    claim if result is some(object) { is_among(members, Entry { key, object }) }
    claim every entry: Entry {
      if is_among(members, entry) and entry.key == key { identical(result, some(entry.object)) }
    }

  insert_among(edit members: List<Self>, entry: Entry, summary: Summary)
    proved require are_in_order(members), identical(summary, Summary.of(entry.object))
    claim are_in_order(members)
    claim every other: Entry {
      is_among(members, other)
        == if other.key == entry.key {
          identical(other, entry)
        } else {
          is_among(old members, other)
        }
    }
    claim every first: Key, last: Key {
      if are_within(old members, first, last) and first <= entry.key <= last {
        are_within(members, first, last)
      }
    }

  remove_among(edit members: List<Self>, key: Key)
    proved require are_in_order(members)
    claim are_in_order(members), keep_within(members, old members)
    claim every other: Entry {
      is_among(members, other) == (is_among(old members, other) and other.key != key)
    }
}

pub fn Tree.new() -> Tree {
  claim every key: Key { not result.has_key(key) }

  Tree { groups: [] }
}

pub fn Tree.get(self, key: Key) -> Object? {
  claim (result is not none) == @has_key(key)
  claim if result is some(object) { @has(Entry { key, object }) }
  claim every entry: Entry {
    if @has(entry) and entry.key == key { identical(result, some(entry.object)) }
  }

  Top.find_among(@groups, key)
}

// Replaces any object that has the same key.
pub fn Tree.insert(edit self, key: Key, object: Object) {
  claim every other: Key {
    @has_key(other) == (other == key or (old self).has_key(other))
  }

  claim @has(Entry { key, object })
  claim every other: Entry { other.key == key or @has(other) == (old self).has(other) }

  Top.insert_among(edit @groups, Entry { key, object }, Summary.of(object))
}

pub fn Tree.remove(edit self, key: Key) {
  claim every other: Key {
    @has_key(other) == (other != key and (old self).has_key(other))
  }

  claim every other: Entry { @has(other) == ((old self).has(other) and other.key != key) }

  Top.remove_among(edit @groups, key)
}

// Replaces `ids` with those of the objects that are wanted, except in the groups that aren't open.
pub fn Tree.list(
  self,
  is_open: pure fn(Summary) -> Bool,
  is_wanted: pure fn(Object) -> Bool,
  edit ids: List<u32>,
) {
  claim every id in ids {
    any entry: Entry {
      @has(entry) and entry.key.id == id and is_wanted(entry.object)
    }
  }

  claim every entry: Entry {
    if @has(entry) and is_wanted(entry.object) {
      ids.has(entry.key.id) or may_be_skipped(entry.object, is_open)
    }
  }

  claim if @has_distinct_ids() {
    every id: u32 { ids.count_of(id) <= 1 }
  }

  ids.clear()
  Top.collect_among(@groups, is_open, is_wanted, edit ids)
  proof entries_have_keys(self)
  prove every id in ids { ids.count_of(id) > 0 }
}

// The position of the first member that doesn't end before this key.
inline fn position_of<T: Member>(members: [T], key: Key) -> Size {
  proved require are_in_order(members)

  claim result <= members.size
  claim every at in 0..members.size { (members[at].last_key() < key) == (at < result) }

  members.partition_point(member => member.last_key() < key)
}

Entry is Member {
  is_entry = true

  fn first_key(self) -> Key { @key }
  fn last_key(self) -> Key { @key }
  fn summarize(self) -> Summary { Summary.of(@object) }
  spec fn has(self, entry: Entry) -> Bool { identical(self, entry) }

  fn collect_among(
    members: [Entry],
    is_open: pure fn(Summary) -> Bool,
    is_wanted: pure fn(Object) -> Bool,
    edit ids: List<u32>,
  ) {
    for at, entry in members {
      invariant are_collected(members, at, is_open, is_wanted, old ids, ids)

      if is_wanted(entry.object) { ids.push(entry.key.id) }
    }
  }

  fn find_among(members: [Entry], key: Key) -> Object? {
    entry = try members.get(position_of(members, key))
    if entry.key == key { entry.object } else { none }
  }

  fn insert_among(edit members: List<Entry>, entry: Entry, _summary: Summary) {
    at = position_of(members, entry.key)
    if at < members.size and members[at].key == entry.key {
      members[at] = entry
    } else {
      members.reserve_exact(1)
      members.insert(at, entry)
    }
  }

  fn remove_among(edit members: List<Entry>, key: Key) {
    at = position_of(members, key)
    if at < members.size and members[at].key == key { members.remove(at) }
  }
}

Group<T: Member> is Member {
  is_entry = false

  fn first_key(self) -> Key { @first }
  fn last_key(self) -> Key { @last }
  fn summarize(self) -> Summary { @summary }
  spec fn has(self, entry: Entry) -> Bool { is_among(@members, entry) }

  fn collect_among(
    members: [Group<T>],
    is_open: pure fn(Summary) -> Bool,
    is_wanted: pure fn(Object) -> Bool,
    edit ids: List<u32>,
  ) {
    for at, group in members {
      invariant are_collected(members, at, is_open, is_wanted, old ids, ids)

      if not is_open(group.summary) { continue }
      if T.is_entry and members.get(at + 1) is some(next) { next.prefetch() }
      spec before = ids
      T.collect_among(group.members, is_open, is_wanted, edit ids)
      proof one_more_is_collected(members, at, is_open, is_wanted, old ids, before, ids)
    }
  }

  fn find_among(members: [Group<T>], key: Key) -> Object? {
    group = try members.get(position_of(members, key))
    T.find_among(group.members, key)
  }

  fn insert_among(edit members: List<Group<T>>, entry: Entry, summary: Summary) {
    if members.is_empty() {
      members.push(Group { first: entry.key, last: entry.key, summary, members: [] })
    }

    at = home_of(members, entry.key)
    members[at].insert(entry, summary)
    split_if_full(edit members, at)
  }

  fn remove_among(edit members: List<Group<T>>, key: Key) {
    at = position_of(members, key)
    if at == members.size { return }
    members[at].remove(key)
    if members[at].members.is_empty() {
      members.remove(at)
    } else if members[at].members.size < least_size and members.size > 1 {
      left = max(at - 1, 0)
      join(edit members, left)
      split_if_full(edit members, left)
    }
  }
}

// Each group's entries are somewhere else in memory, and waiting for them would take as long as
// testing them. So a search fetches the next group's while it tests this one's. It doesn't do that
// for groups of groups, since it passes over most of those.
inline fn Group.prefetch(self) {
  for at in 0..@members.size { @members.prefetch(at) }
}

// The group that a new key belongs in. If it falls between two, that's the nearer.
fn home_of<T: Member>(groups: [Group<T>], key: Key) -> Size {
  // Don't fold these two into one. `are_in_order` calls ordinary code, so a game that says
  // `must not panic` couldn't be released if an index relied on that `proved require`.
  require groups.size > 0
  proved require are_in_order(groups)

  claim result < groups.size
  claim every at in 0..result { groups[at].last < key }
  claim every at in result + 1..groups.size { key < groups[at].first }

  at = position_of(groups, key)
  if at == groups.size { return at - 1 }
  is_between = at > 0 and key < groups[at].first
  if is_between and key.distance_to(groups[at - 1].last) < key.distance_to(groups[at].first) {
    return at - 1
  }

  at
}

// Joins a group and the next one. It's inline so that its caller's guards can see the new size.
inline fn join<T: Member>(edit groups: List<Group<T>>, at: Size) {
  // As in `home_of`, a game's release needs this to be a plain `require`.
  require at + 1 < groups.size
  proved require are_in_order(groups)

  claim are_in_order(groups), keep_within(groups, old groups), groups.size == old groups.size - 1
  claim every entry: Entry { is_among(groups, entry) == is_among(old groups, entry) }

  next = groups.remove(at + 1)
  groups[at].absorb(next)
}

fn split_if_full<T: Member>(edit groups: List<Group<T>>, at: Size) {
  // As in `home_of`, a game's release needs this to be a plain `require`.
  require at < groups.size
  proved require are_in_order(groups)

  claim are_in_order(groups), keep_within(groups, old groups)
  claim every entry: Entry { is_among(groups, entry) == is_among(old groups, entry) }

  if groups[at].members.size < full_size { return }
  upper = groups[at].split_off(widest_gap(groups[at].members))
  groups.reserve_exact(1)
  groups.insert(at + 1, upper)
}

// Where to split, so that the halves are as compact as they can be. A tie goes to the more even.
fn widest_gap<T: Member>(members: [T]) -> Size {
  require members.size >= full_size

  claim 0 < result < members.size

  var best = members.size / 2, widest = -1
  for at in least_size..=members.size - least_size {
    gap = members[at - 1].last_key().distance_to(members[at].first_key())
    if gap > widest or (gap == widest and at <= members.size / 2) { (best, widest) = (at, gap) }
  }

  best
}

fn Group.insert(edit self, entry: Entry, summary: Summary) {
  proved require identical(summary, Summary.of(entry.object))

  claim @first == if entry.key < old @first { entry.key } else { old @first }
  claim @last == if entry.key > old @last { entry.key } else { old @last }
  claim every other: Entry {
    is_among(@members, other)
      == if other.key == entry.key {
        identical(other, entry)
      } else {
        is_among(old @members, other)
      }
  }

  if entry.key < @first { @first = entry.key }
  if entry.key > @last { @last = entry.key }
  @summary = @summary.union(summary)
  T.insert_among(edit @members, entry, summary)
}

fn Group.remove(edit self, key: Key) {
  claim @first == old @first, @last == old @last
  claim every other: Entry {
    is_among(@members, other) == (is_among(old @members, other) and other.key != key)
  }

  T.remove_among(edit @members, key)
  @members.shrink_to_fit()
  @summary = summary_of(@members)
}

// Takes in the members of the group that comes next.
fn Group.absorb(edit self, take next: Group<T>) {
  proved require @last < next.first

  claim @first == old @first, @last == next.last
  claim every entry: Entry {
    is_among(@members, entry) == (is_among(old @members, entry) or is_among(next.members, entry))
  }

  @last = next.last
  @summary = @summary.union(next.summary)
  @members.reserve_exact(next.members.size)
  @members.append(take next.members)
}

// Moves the members from `at` on to a new group.
fn Group.split_off(edit self, at: Size) -> Group<T> {
  require 0 < at < @members.size

  claim @first == old @first, @last < result.first, result.last == old @last
  claim every entry: Entry {
    is_among(old @members, entry) == (is_among(@members, entry) or is_among(result.members, entry))
  }

  members = @members.split_off(at)
  @members.shrink_to_fit()
  upper = Group {
    first: members[0].first_key(),
    last: @last,
    summary: summary_of(members),
    members,
  }

  @last = @members[at - 1].last_key()
  @summary = summary_of(@members)
  upper
}

simd fn summary_of<T: Member>(members: [T]) -> Summary {
  claim every member in members { result.covers(member.summarize()) }

  var summary = no_objects
  for member in members { summary = summary.union(member.summarize()) }
  summary
}

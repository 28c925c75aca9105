// A B-tree of objects, in the order of their keys. Each group knows the extent and the layers of
// all that's in it, so a search can pass over whole neighborhoods.
//
// Its shape depends little on the order of the changes, and no change touches more than a few
// groups on each level.
import ./extent { Extent, nowhere }
import ./key { Key }
import ./object { Object }

// A group is split when it reaches `full_size`, and joins a neighbor when it's under `least_size`.
const full_size = 16
const least_size = full_size / 4

// The height is fixed, so nothing recurses, and the top list grows as it needs to. It has a group
// for every 100,000 objects or so.
type Top = Group<Group<Group<Group<Group<Entry>>>>>

pub type Tree { groups: List<Top> }

data Entry { key: Key, object: Object }

// The keys inside are from `first` to `last`, though those two may have been removed. `members` is
// given no spare room, which would double the memory that a long series of changes takes.
type Group<T: Member> { first: Key, last: Key, summary: Summary, members: List<T> }

// `mask` has each layer that any of the objects is on.
pub data Summary { extent: Extent, mask: u32 }

const no_objects = Summary { extent: nowhere, mask: 0 }

inline fn Summary.of(object: Object) -> Summary {
  Summary { extent: Extent.of(object), mask: object.mask }
}

inline fn Summary.union(self, other: Summary) -> Summary {
  Summary { extent: @extent.union(other.extent), mask: @mask | other.mask }
}

// An entry, or a group. The calls that end in `among` work on a list of them that's in order.
trait Member: Owned + Copy {
  first_key(self) -> Key
  last_key(self) -> Key
  summarize(self) -> Summary
  search(self, is_open: fn(Summary) -> Bool, visit: fn(u32, Object))
  find_among(members: [Self], key: Key) -> Object?
  insert_among(edit members: List<Self>, entry: Entry, summary: Summary)
  remove_among(edit members: List<Self>, key: Key)
}

pub fn Tree.new() -> Tree { Tree { groups: [] } }

pub fn Tree.get(self, key: Key) -> Object? { Top.find_among(@groups, key) }

// The key mustn't be in the tree already.
pub fn Tree.insert(edit self, key: Key, object: Object) {
  Top.insert_among(edit @groups, Entry { key, object }, Summary.of(object))
}

pub fn Tree.remove(edit self, key: Key) { Top.remove_among(edit @groups, key) }

// Calls `visit` with each object and its id, except in the groups that aren't open.
pub fn Tree.search(self, is_open: fn(Summary) -> Bool, visit: fn(u32, Object)) {
  for group in @groups { group.search(is_open, visit) }
}

// The position of the first member that doesn't end before this key.
inline fn position_of<T: Member>(members: [T], key: Key) -> Size {
  members.partition_point(member => member.last_key() < key)
}

Entry is Member {
  fn first_key(self) -> Key { @key }
  fn last_key(self) -> Key { @key }
  fn summarize(self) -> Summary { Summary.of(@object) }

  fn search(self, _is_open: fn(Summary) -> Bool, visit: fn(u32, Object)) { visit(@key.id, @object) }

  fn find_among(members: [Entry], key: Key) -> Object? {
    entry = try members.get(position_of(members, key))
    if entry.key == key { entry.object } else { none }
  }

  fn insert_among(edit members: List<Entry>, entry: Entry, _summary: Summary) {
    members.reserve_exact(1)
    members.insert(position_of(members, entry.key), entry)
  }

  fn remove_among(edit members: List<Entry>, key: Key) {
    at = position_of(members, key)
    if at < members.size and members[at].key == key { members.remove(at) }
  }
}

Group<T: Member> is Member {
  fn first_key(self) -> Key { @first }
  fn last_key(self) -> Key { @last }
  fn summarize(self) -> Summary { @summary }

  fn search(self, is_open: fn(Summary) -> Bool, visit: fn(u32, Object)) {
    if not is_open(@summary) { return }
    for member in @members { member.search(is_open, visit) }
  }

  fn find_among(members: [Group<T>], key: Key) -> Object? {
    group = try members.get(position_of(members, key))
    T.find_among(group.members, key)
  }

  fn insert_among(edit members: List<Group<T>>, entry: Entry, summary: Summary) {
    if members.is_empty() {
      members.push(Group { first: entry.key, last: entry.key, summary, members: [] })
    }

    at = home_of(members, entry.key)
    members[at].insert(entry, summary)
    split_if_full(edit members, at)
  }

  fn remove_among(edit members: List<Group<T>>, key: Key) {
    at = position_of(members, key)
    if at == members.size { return }
    members[at].remove(key)
    if members[at].members.is_empty() {
      members.remove(at)
    } else if members[at].members.size < least_size and members.size > 1 {
      left = max(at - 1, 0)
      right = members.remove(left + 1)
      members[left].absorb(right)
      split_if_full(edit members, left)
    }
  }
}

// The group that a new key belongs in. If it falls between two, that's the nearer.
fn home_of<T: Member>(groups: [Group<T>], key: Key) -> Size {
  require groups.size > 0

  at = position_of(groups, key)
  if at == groups.size { return at - 1 }
  is_between = at > 0 and key < groups[at].first
  if is_between and key.distance_to(groups[at - 1].last) < key.distance_to(groups[at].first) {
    return at - 1
  }

  at
}

fn split_if_full<T: Member>(edit groups: List<Group<T>>, at: Size) {
  require at < groups.size

  if groups[at].members.size < full_size { return }
  upper = groups[at].split_off(widest_gap(groups[at].members))
  groups.reserve_exact(1)
  groups.insert(at + 1, upper)
}

// Where to split, so that the halves are as compact as they can be. A tie goes to the more even.
fn widest_gap<T: Member>(members: [T]) -> Size {
  require members.size >= full_size

  var best = members.size / 2, widest = -1
  for at in least_size..=members.size - least_size {
    gap = members[at - 1].last_key().distance_to(members[at].first_key())
    if gap > widest or (gap == widest and at <= members.size / 2) { (best, widest) = (at, gap) }
  }

  best
}

fn Group.insert(edit self, entry: Entry, summary: Summary) {
  if entry.key < @first { @first = entry.key }
  if entry.key > @last { @last = entry.key }
  @summary = @summary.union(summary)
  T.insert_among(edit @members, entry, summary)
}

fn Group.remove(edit self, key: Key) {
  T.remove_among(edit @members, key)
  @members.shrink_to_fit()
  @summary = summary_of(@members)
}

// Takes in the members of the group that comes next.
fn Group.absorb(edit self, take next: Group<T>) {
  @last = next.last
  @summary = @summary.union(next.summary)
  @members.reserve_exact(next.members.size)
  @members.append(take next.members)
}

// Moves the members from `at` on to a new group.
fn Group.split_off(edit self, at: Size) -> Group<T> {
  require 0 < at < @members.size

  members = @members.split_off(at)
  @members.shrink_to_fit()
  upper = Group {
    first: members[0].first_key(),
    last: @last,
    summary: summary_of(members),
    members,
  }

  @last = @members[at - 1].last_key()
  @summary = summary_of(@members)
  upper
}

simd fn summary_of<T: Member>(members: [T]) -> Summary {
  var summary = no_objects
  for member in members { summary = summary.union(member.summarize()) }
  summary
}

import random
import vectors { vec3 }
import extra/space { Bounds }

// Object n is a point at n along the x axis, and is on one layer.
fn object_at(n: Int) -> Object {
  point = vec3(F32(n), 0, 0)
  Object { box: Bounds { low: point, high: point }, placement: none, mask: u32(1) << (n % 32) }
}

fn key_of(n: Int) -> Key { Key.of(Extent.of(object_at(n)), u32(n)) }

fn tree_of(numbers: [Int]) -> Tree {
  var tree = Tree()
  for n in numbers { tree.insert(key_of(n), object_at(n)) }
  tree
}

fn ids_in(tree: Tree, is_open: pure fn(Summary) -> Bool) -> List<Int> {
  var ids = List<u32>()
  tree.list(is_open, _ => true, edit ids)
  ids.map(id => Int(id))
}

type Order = rising | falling | shuffled

fn numbers_in(order: Order, count: Size) -> List<Int> {
  var numbers = List.filled_by(count, n => n), rng = random.new(1)
  match order {
    :rising => {}
    :falling => numbers.reverse()
    :shuffled => rng.shuffle(edit numbers)
  }

  numbers
}

// No summary is larger than it has to be, and only a group with no neighbors may be small.
fn are_tidy<T: Member>(groups: [Group<T>]) -> Bool {
  groups.all(group => {
    group.summary == summary_of(group.members)
      and (if groups.size > 1 { least_size } else { 1 }) <= group.members.size < full_size
  })
}

fn Tree.is_tidy(self) -> Bool {
  fourths = @groups.flat_map(group => group.members)
  thirds = fourths.flat_map(group => group.members)
  seconds = thirds.flat_map(group => group.members)
  are_tidy(@groups)
    and are_tidy(fourths)
    and are_tidy(thirds)
    and are_tidy(seconds)
    and are_tidy(seconds.flat_map(group => group.members))
}

test "a tree stays tidy and keeps its objects, as it grows and shrinks in any order" {
  var tree = tree_of(numbers_in(each(Order.all), 3000))
  expect tree.is_tidy() and ids_in(tree, _ => true) == numbers_in(:rising, 3000)

  for n in numbers_in(each(Order.all), 3000) {
    if n % 50 != 0 { tree.remove(key_of(n)) }
  }

  expect tree.is_tidy() and ids_in(tree, _ => true) == List.filled_by(60, n => 50 * n)
  for n in 0..3000 {
    expect tree.get(key_of(n)) == if n % 50 == 0 { some(object_at(n)) } else { none }
  }

  for n in 0..3000 { tree.remove(key_of(n)) }
  expect tree.groups.is_empty()
}

test "a search passes over the groups that aren't open" {
  tree = tree_of(numbers_in(each(Order.all), 3000))
  ids = ids_in(tree, summary => summary.extent.low.x <= 1234.0 <= summary.extent.high.x)
  expect ids.has(1234) and ids.size < full_size
}

test "inserting replaces the object that has the same key" {
  var tree = tree_of([1, 2, 3])
  tree.insert(key_of(2), object_at(9))
  expect tree.get(key_of(2)) == object_at(9) and ids_in(tree, _ => true) == [1, 2, 3]
}

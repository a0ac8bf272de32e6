// A partition says which items of a list are alike in some respect, such as their color. Items that
// are alike are in the same class, and classes are numbered in the order that they first appear.

pub type Partition {
  pub readonly classes: List<Size>,
  pub readonly count: Size,
  pub readonly firsts: ProofOnly<List<Size>>,  // The position of each class's first item.
}
  claim every class in @classes { class < @count }
  claim @firsts.size == @count <= @classes.size
  claim every class, first in @firsts { first < @classes.size and @classes[first] == class }
  claim are_first(@firsts, @classes)

// No item comes before the first of its own class, or of an earlier one.
spec fn are_first(firsts: [Size], classes: [Size]) -> Bool {
  every at, class in classes {
    every earlier, first in firsts { earlier > class or first <= at }
  }
}

pub spec fn Partition.alike(self, i: Int, j: Int) -> Bool { @classes.get(i) == @classes.get(j) }

// Items are alike if they have the same key.
pub fn Partition.by<K: Key + Copy>(size: Size, key: fn(Size) -> K) -> Partition {
  claim result.classes.size == size
  claim every i in 0..size {
    every j in 0..size { result.alike(i, j) == (key(i) == key(j)) }
  }

  var numbers = Map<K, Size>(), classes = List<Size>()
  spec var firsts = List<Size>()
  for at in 0..size {
    invariant classes.size == at and firsts.size == numbers.size <= at
    invariant every known, number in numbers {
      number < numbers.size and key(firsts[number]) == known
    }

    invariant every i, class in classes { numbers.get(key(i)) == class }
    invariant every class, first in firsts { first < at and classes[first] == class }

    // A new class gets the next number, so classes are numbered in the order that they appear.
    invariant are_first(firsts, classes)

    next = numbers.size
    classes.push(numbers.get_or_insert(key(at), next))
    spec firsts = if numbers.size > next { firsts + [at] } else { firsts }
  }

  Partition { classes, count: numbers.size, firsts: proof_only(firsts) }
}

// All the items are alike.
pub fn Partition.whole(size: Size) -> Partition {
  claim result.classes.size == size
  claim every i in 0..size {
    every j in 0..size { result.alike(i, j) }
  }

  Partition.by(size, _ => 0)
}

// Items are alike if they're alike in both respects.
pub fn Partition.along_with(self, other: Partition) -> Partition {
  require other.classes.size == @classes.size
  claim result.classes.size == @classes.size
  claim every i in 0..@classes.size {
    every j in 0..@classes.size { result.alike(i, j) == (@alike(i, j) and other.alike(i, j)) }
  }

  Partition.by(@classes.size, at => (@classes[at], other.classes[at]))
}

// True if knowing an item's class in `other` is enough to know its class here.
pub fn Partition.follows_from(self, other: Partition) -> Bool {
  require other.classes.size == @classes.size
  claim result == every i in 0..@classes.size {
    every j in 0..@classes.size { @alike(i, j) or not other.alike(i, j) }
  }

  // With more classes here than there, two of them must share one there.
  if @count > other.count {
    prove not @firsts.all_distinct(first => other.classes[first]) by {
      if @firsts.all_distinct(first => other.classes[first]) {
        pigeonhole_in_range(@firsts, first => other.classes[first], 0, other.count)
      }
    }

    return false
  }

  var implied = List<Size?>.filled(other.count, none)
  for at, class in @classes {
    edit known = implied[other.classes[at]]
    if known is some(earlier) and earlier != class { return false }
    known = class
  }

  true
}

// Returns the position of each class's first item.
pub fn Partition.first_members(self) -> List<Size> {
  claim result == @firsts

  var firsts = List<Size>()
  for at, class in @classes {
    invariant firsts.size <= @count and firsts == @firsts[..firsts.size]

    prove if firsts.size < @count { @classes[@firsts[firsts.size]] == firsts.size }
    if class == firsts.size { firsts.push(at) }
  }

  firsts
}

// Returns the positions of a class's items, among the first `size`.
pub spec fn Partition.members(self, class: Int, size: Int) -> [Int] {
  claim every at in result { 0 <= at < size and @classes.get(at) == class }
  claim every at in 0..size { @classes.get(at) != class or result.has(at) }
  claim every p in 0..result.size {
    every q in 0..p { result[q] < result[p] }
  }

  if size <= 0 { return [] }
  earlier = @members(class, size - 1)
  if @classes.get(size - 1) == class { earlier + [size - 1] } else { earlier }
}

// True if `group` is the items at these positions.
pub spec fn is_picked<T: Exact>(group: [T], items: [T], positions: [Int]) -> Bool {
  group.size == positions.size
    and every p, at in positions { 0 <= at < items.size and identical(group[p], items[at]) }
}

// Returns the items of each class, in their order.
pub fn Partition.groups<T: Copy>(self, items: [T]) -> List<List<T>> {
  require items.size == @classes.size
  claim result.size == @count
  claim every class, group in result { is_picked(group, items, @members(class, items.size)) }
  claim every group in result { group.size > 0 }

  // No item is lost or repeated.
  claim every item: T {
    result.sum(group => group.count_of(item)) == items.count_of(item)
  }

  var groups = List.filled(@count, List<T>())
  for at, item in items { groups[@classes[at]].push(item) }

  prove every class, first in @firsts { @members(class, items.size).has(first) }
  groups
}

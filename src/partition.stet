// A partition says which items of a list are alike in some respect, such as their color. Items that
// are alike are in the same class, and classes are numbered in the order that they first appear.

pub type Partition { pub readonly classes: List<Size>, pub readonly count: Size }
  claim every class in @classes { class < @count }

// Items are alike if they have the same key.
pub fn Partition.by<K: Key + Copy>(size: Size, key: fn(Size) -> K) -> Partition {
  claim result.classes.size == size

  var numbers = Map<K, Size>(), classes = List<Size>()
  for at in 0..size {
    invariant every _, number in numbers { number < numbers.size }

    next = numbers.size
    classes.push(numbers.get_or_insert(key(at), next))
  }

  Partition { classes, count: numbers.size }
}

// All the items are alike.
pub fn Partition.whole(size: Size) -> Partition { Partition.by(size, _ => 0) }

// Items are alike if they're alike in both respects.
pub fn Partition.along_with(self, other: Partition) -> Partition {
  require other.classes.size == @classes.size

  Partition.by(@classes.size, at => (@classes[at], other.classes[at]))
}

// True if knowing an item's class in `other` is enough to know its class here.
pub fn Partition.follows_from(self, other: Partition) -> Bool {
  require other.classes.size == @classes.size

  if @count > other.count { return false }

  var implied = List<Size?>.filled(other.count, none)
  for at, class in @classes {
    edit known = implied[other.classes[at]]
    if known is some(earlier) and earlier != class { return false }
    known = class
  }

  true
}

// Returns the position of each class's first item.
pub fn Partition.first_members(self) -> List<Size> {
  var firsts = List<Size>()
  for at, class in @classes {
    if class == firsts.size { firsts.push(at) }
  }

  firsts
}

// Returns the items of each class, in their order.
pub fn Partition.groups<T: Copy>(self, items: [T]) -> List<List<T>> {
  require items.size == @classes.size

  // No item is lost or repeated.
  claim every item: T {
    result.sum(group => group.count_of(item)) == items.count_of(item)
  }

  var groups = List.filled(@count, List<T>())
  for at, item in items { groups[@classes[at]].push(item) }
  groups
}

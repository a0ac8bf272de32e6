// Turns attributes into option menus, and combines them if there are too many.
part proofs/menus

import ./attributes { Attribute }
import ./limits { Limits, most_options }
import ./partition { Partition }
import ./sheet { Item }
import ./varying { Varying, combines, differences }

// One or more attributes, in the file's order, that the shopper picks at once.
pub type Menu { pub readonly varied: List<Varying>, pub readonly values: Partition }
  // Two items get the same pick just when they agree on all of the menu's attributes.
  claim @varied.size > 0 and combines(@values, @varied, @values.classes.size)
  claim every each in @varied { each.values.classes.size == @values.classes.size }

fn Menu.column(self) -> Size { @varied[0].attribute.column }

pub fn Menu.attribute_names(self) -> List<Text> { @varied.map(each => each.attribute.name) }

pub spec fn Menu.attributes(self) -> [Attribute] { @varied.map(each => each.attribute) }

pub spec fn Menu.describes(self, items: [Item]) -> Bool {
  @values.classes.size == items.size and every each in @varied { each.describes(items) }
}

pub spec fn Menu.is_made_from(self, kept: [Varying]) -> Bool {
  every each in @varied { kept.has(each) }
}

// Returns how many of the menus' attributes the items at i and j differ in.
pub spec fn differences_in(menus: [Menu], i: Int, j: Int) -> Int {
  menus.sum(menu => differences(menu.varied, i, j))
}

fn Menu.combined_with(self, other: Menu) -> Menu {
  claim every each in result.varied { @varied.has(each) or other.varied.has(each) }
  claim every i: Int {
    every j: Int {
      differences(result.varied, i, j)
        == differences(@varied, i, j) + differences(other.varied, i, j)
    }
  }

  Menu {
    varied: (@varied + other.varied).sorted_by(each => each.attribute.column),
    values: @values.along_with(other.values),
  }
}

// Removes the menu with the fewest values. In a tie, that's the later one.
fn take_shortest(edit menus: List<Menu>) -> Menu {
  claim menus.size == old menus.size - 1
  claim (old menus).has(result) and every menu in menus { (old menus).has(menu) }
  claim every i: Int {
    every j: Int {
      differences_in(menus, i, j) + differences(result.varied, i, j)
        == differences_in(old menus, i, j)
    }
  }

  from_end = menus.map(menu => menu.values.count).reversed().find_min_by(count => count)
    else panic("there's a menu")
  menus.remove(menus.size - 1 - from_end)
}

pub spec fn product_of(counts: [Int]) -> Int {
  last = counts.last() else return 1
  product_of(counts[..counts.size - 1]) * last
}

pub spec fn sizes_of(menus: [Menu]) -> [Int] { menus.map(menu => menu.values.count) }

// True if the menus have no more combinations than there are items.
pub spec fn are_filled(menus: [Menu]) -> Bool {
  every menu in menus { product_of(sizes_of(menus)) <= menu.values.classes.size }
}

// Returns how many ways there are to pick one value from each menu.
pub fn combinations(menus: [Menu]) -> i128 {
  require menus.size <= most_options
  claim result == product_of(sizes_of(menus))

  var count: i128 = 1
  for menu in menus { count *= menu.values.count }
  count
}

// True if no item has some combination of these menus' values.
fn have_gaps(menus: [Menu]) -> Bool {
  claim result or are_filled(menus)

  if menus.size < 2 { return false }
  var sold = copy menus[0].values
  for at, menu in menus[1..] {
    invariant every done in menus[..at + 1] { done.values.classes.size == sold.classes.size }

    sold = sold.along_with(menu.values)
  }

  sold.count < combinations(menus)
}

// Returns the positions of two menus that have gaps between them, the lower one first.
fn pair_with_gaps(menus: [Menu]) -> (Size, Size)? {
  claim if result is some((first, second)) { first < second < menus.size }

  for second in reverse 0..menus.size {
    for first in reverse 0..second {
      if have_gaps([menus[first], menus[second]]) { return (first, second) }
    }
  }

  none
}

// Returns the menus in the file's order. `kept` has the best options first, so those are the last
// to be combined in a tie.
pub fn arrange(kept: [Varying], limits: Limits) -> List<Menu> {
  claim result.size <= limits.max_options
  claim if limits.no_gaps { are_filled(result) }

  // The menus have the attributes that were kept, and each of them just once.
  claim every menu in result { menu.is_made_from(kept) }
  claim every i: Int {
    every j: Int { differences_in(result, i, j) == differences(kept, i, j) }
  }

  var menus = kept.map(each => Menu { varied: [each], values: each.values })
  loop {
    invariant every menu in menus { menu.is_made_from(kept) }
    invariant every i: Int {
      every j: Int { differences_in(menus, i, j) == differences(kept, i, j) }
    }

    if limits.no_gaps and pair_with_gaps(menus) is some((first, second)) {
      other = menus.remove(second)
      menus[first] = menus[first].combined_with(other)
    } else if menus.size > limits.max_options or (limits.no_gaps and have_gaps(menus)) {
      shortest = take_shortest(edit menus)
      next_shortest = take_shortest(edit menus)
      menus.push(shortest.combined_with(next_shortest))
    } else {
      break
    }
  }

  spec unsorted = menus
  in_order = menus.sorted_by(menu => menu.column())
  prove product_of(sizes_of(in_order)) == product_of(sizes_of(unsorted)) by {
    product_ignores_order(sizes_of(in_order), sizes_of(unsorted))
  }

  in_order
}

// Finds where each value goes in a sorted menu.
import ./menus { Menu }
import ./order { Order }
import ./sheet { Item }

// True if the positions run from 1 with no gaps, in some order, and none is repeated.
pub spec fn run_from_one(positions: [Size]) -> Bool {
  every position in positions { 1 <= position <= positions.size }
    and every position in 1..=positions.size { positions.has(position) }
    and positions.all_distinct(position => position)
}

// Returns the position that each key would have if they were sorted, from 1.
fn positions_of(keys: [List<Size>]) -> List<Size> {
  claim result.size == keys.size and run_from_one(result)

  in_order = List<Size>.filled_by(keys.size, at => at).sorted_by(at => keys[at][..])
  var positions = List<Size>.filled(keys.size, 0)
  for before, at in in_order {
    invariant every done in 0..before { positions[in_order[done]] == done + 1 }

    positions[at] = before + 1
  }

  positions
}

// Returns the position of each of the menu's values, from 1. They go by its first attribute, and
// then by its next.
fn positions_in_menu(menu: Menu, items: [Item], edit order: Order) -> List<Size> {
  claim result.size == menu.values.count and run_from_one(result)

  own_places = menu.varied.map(each => order.places(each, items))
  places = menu.values.first_members().map(at => {
    List.filled_by(
      menu.varied.size,
      index => own_places[index][menu.varied[index].values.classes[at]],
    )
  })

  positions_of(places)
}

pub fn positions_in(menus: [Menu], items: [Item], edit order: Order) -> List<List<Size>> {
  claim result.size == menus.size
  claim every n, own in result { own.size == menus[n].values.count and run_from_one(own) }

  var all = List<List<Size>>()
  for at, menu in menus {
    invariant all.size == at

    all.push(positions_in_menu(menu, items, edit order))
  }

  all
}

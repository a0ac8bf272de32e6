// Lemmas that take what's known of a product's menus to what a shopper sees of its variants.
part of product

// True if the options show these menus, and each variant has the labels of its item's classes.
spec fn are_labeled(variants: [Variant], arranged: [Menu], options: [Option]) -> Bool {
  options.size == arranged.size
    and every n, option in options {
      option.labels.size == arranged[n].values.count and names.all_differ(option.labels)
    }
    and every at, variant in variants {
      variant.values.size == options.size and every n, menu in arranged {
        at < menu.values.classes.size
          and options[n].labels[menu.values.classes[at]] == variant.values[n]
      }
    }
}

proof fn picks_follow_classes(
  variants: [Variant],
  arranged: [Menu],
  options: [Option],
  i: Int,
  j: Int,
) {
  require are_labeled(variants, arranged, options), 0 <= i < variants.size, 0 <= j < variants.size
  claim every n, menu in arranged {
    (variants[i].values[n] == variants[j].values[n]) == menu.values.alike(i, j)
  }
}

proof fn some_menu_differs(arranged: [Menu], size: Int, i: Int, j: Int) {
  require every menu in arranged { menu.values.classes.size == size }, 0 <= i < size, 0 <= j < size
  require menus.differences_in(arranged, i, j) > 0
  claim any menu in arranged { not menu.values.alike(i, j) }

  prove any menu in arranged { varying.differences(menu.parts, i, j) > 0 }
}

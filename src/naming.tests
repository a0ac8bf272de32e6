// Checks products' titles on lists whose items' titles are made from a name and their values.
import csv
import random
import ./samples
import ./trials { title_marks, words_in }

// Returns the title of the one product that these items make. Each has a title, a color and a size.
fn title_for(items: [List<Text>]) -> Text {
  var writer = csv.Writer.for_programs(',')
  writer.write_row(["sku", "style", "price", "quantity", "title", "Color", "Size"])
  for at, cells in items {
    fixed: List<Text> = ["{at}", "STYLE", "1", "1"]
    writer.write_row(fixed + cells)
  }

  products = samples.read(writer.take_text()).regroup().products
  expect products.size == 1
  products[0].title
}

// The values share words with each other, and with the names.
const product_names: List<Text> = [
  "Tee",
  "Men's Blue Ridge T-Shirt",
  "Salt & Pepper (Set)",
  "Galaxy S24+",
  "Cola, 1,5 l",
  "„Alm“ Mug",
  "-5°C Bag",
]

const color_pairs: List<List<Text>> = [
  ["Red", "Blue"],
  ["Light Blue", "Dark Blue"],
  ["Blue", "Navy Blue"],
  ["Black/Écru", "Écru & Tan"],
]

const size_pairs: List<List<Text>> = [
  ["S", "M"],
  ["250 ml", "500 ml"],
  ["5", "5 1/2"],
  ["10\" wide", "12\" wide"],
  ["25 €", "50 €"],
]

// Each has a way to write an item's title, and the title that its product should get.
const layouts: List<(Text, Text)> = [
  ("NAME COLOR SIZE", "NAME"),
  ("NAME - SIZE - COLOR", "NAME"),
  ("NAME, COLOR, SIZE.", "NAME"),
  ("NAME (COLOR / SIZE)", "NAME"),
  ("NAME—COLOR/SIZE", "NAME"),
  ("NAME| COLOR [SIZE]", "NAME"),
  ("NAME(COLOR,SIZE) Pro", "NAME Pro"),
  ("NAME ( COLOR ) [ SIZE ] Pro", "NAME Pro"),
  ("NAME \"COLOR\" / SIZE Pro", "NAME Pro"),
  ("NAME - COLOR / SIZE - Pro", "NAME - Pro"),
  ("NAME, COLOR, SIZE, Pro", "NAME, Pro"),
  ("NAME COLOR SIZE | Pro", "NAME | Pro"),
  ("NAME - COLOR, SIZE (Pro)", "NAME (Pro)"),
  ("NAME (Pro, COLOR, SIZE, New)", "NAME (Pro, New)"),
  ("NAME [COLOR / Pro / SIZE] New", "NAME Pro New"),
  ("NAME \"Pro COLOR\" SIZE", "NAME Pro"),
]

test "a product gets back the name that its items' titles were made from" {
  name = product_names[each(0..product_names.size)]
  colors = color_pairs[each(0..color_pairs.size)]
  sizes = size_pairs[each(0..size_pairs.size)]
  for (layout, wanted) in layouts {
    var items = List<List<Text>>()
    for color in colors {
      for size in sizes {
        title = layout.replace("COLOR", color).replace("SIZE", size).replace("NAME", name)
        items.push([title, color.upper_ascii(), " {size}"])
      }
    }

    expect (layout, title_for(items)) == (layout, wanted.replace("NAME", name))
  }
}

test "any separator may part a name from the values, with or without spaces" {
  name = product_names[each(0..product_names.size)]
  colors = color_pairs[each(0..color_pairs.size)]
  sizes = size_pairs[each(0..size_pairs.size)]
  for mark in ",;:-/|–—·•".chars {
    for between in ["{mark}", "{mark} ", " {mark} "] {
      items = colors.flat_map(color => sizes.map(size => {
        cells: List<Text> = ["{name}{between}{color}{between}{size}", color, size]
        cells
      }))

      expect (between, title_for(items)) == (between, name)
    }
  }
}

test "a number keeps its minus sign, wherever it is among the values" {
  between = each(" ", " - ", ", ", " / ", "/", ",", "|", ": ")
  around = each(("", ""), ("(", ")"))
  parts: List<Text> = ["Bag", "COLOR", "SIZE"]
  at = each(0..=parts.size)
  layout = (parts[..at] + ["{around.0}-5°C{around.1}"] + parts[at..]).join(between)
  title = title_for([
    [layout.replace("COLOR", "Red").replace("SIZE", "S"), "Red", "S"],
    [layout.replace("COLOR", "Blue").replace("SIZE", "M"), "Blue", "M"],
  ])
  expect title.contains("-5°C")
}

// Each item's title is the layout with its own color. They have no size.
fn title_in_colors(layout: Str, colors: List<Text> = ["Red", "Blue"]) -> Text {
  title_for(colors.map(color => {
    cells: List<Text> = [layout.replace("COLOR", color), color, ""]
    cells
  }))
}

const color_layouts: List<Text> = [
  "NAME COLOR", "NAME - COLOR", "NAME, COLOR", "NAME/COLOR", "NAME (COLOR)", "NAME(COLOR).",
  "COLOR NAME", "COLOR | NAME", "COLOR/NAME", "[COLOR] NAME", "(NAME, COLOR)", "[COLOR / NAME]",
  "NAME + COLOR", "COLOR ~ NAME", "NAME ' COLOR '", "NAME * ( COLOR )",
]

test "a name keeps any symbol, whichever side of it a value was on" {
  symbol = each("€", "$", "%", "<", "≥", "#", "°", "™", "★★", "±", "−", "++", "!", "\"")
  name = each("Card 50 X", "Card 50X", "X 50 Card", "Card (X)", "Card (50 X)").replace("X", symbol)
  for layout in color_layouts {
    expect (layout, title_in_colors(layout.replace("NAME", name))) == (layout, name)
  }
}

test "a name keeps a mark that could be a separator, unless it's beside what went" {
  name = each("Bracelet O-", "Case S24 +", "Offer *", "Tea ~", "Salt &", "Bracelet O (-)")
  layout =
    each("COLOR NAME", "COLOR - NAME", "(COLOR, NAME)", "NAME, COLOR", "NAME - COLOR", "NAME/COLOR")
  expect title_in_colors(layout.replace("NAME", name)) == name
}

test "a mark goes with the value that it's part of" {
  colors = each(["25 €", "50 €"], ["€ 25", "€ 50"], ["< 5 kg", "< 9 kg"], ["5 ★ ★", "9 ★ ★"])
  for layout in color_layouts {
    title = title_in_colors(layout.replace("NAME", "Card"), colors.map(color => "{color}"))
    expect (layout, title) == (layout, "Card")
  }
}

test "a title doesn't end in a mark that only some of its items have" {
  (own, other) = each((" €", " $"), ("-", "+"), (" +", ""), (" ★★", " ★★★"), (",", ""), (" -", ""))
  layout = each("COLOR NAME", "COLOR - NAME", "NAME, COLOR", "(COLOR, NAME)")
  expect title_for([
    [layout.replace("COLOR", "Red").replace("NAME", "T-Shirt O{own}"), "Red", ""],
    [layout.replace("COLOR", "Blue").replace("NAME", "T-Shirt O{other}"), "Blue", ""],
  ]) == "T-Shirt O"
}

test "a number keeps its minus sign, whatever is around it" (seed: u64) {
  var rng = random.new(seed)
  betweens: List<Text> = [
    " ", " - ", ", ", "/", ",", "|", " + ", " (", ") ", "[", "]", " \"", "\" ", "/\"",
  ]
  number = each("-5°C", "–5°C", "-.50", "-1,5", "-$5", "-2")

  // The first item's size is 2, which mustn't be mistaken for -2.
  var parts: List<Text> = ["Bag", "COLOR", "SIZE", number]
  rng.shuffle(edit parts)
  layout = parts.map(part => betweens[rng.below(betweens.size)] + part).join("")
  title = title_for([
    [layout.replace("COLOR", "Red").replace("SIZE", "2"), "Red", "2"],
    [layout.replace("COLOR", "Blue").replace("SIZE", "2 XL"), "Blue", "2 XL"],
  ])
  expect title.contains(number)
}

// The colors are in the titles, but their column has codes, so the titles' words have to be
// compared.
fn title_with_codes(red: Str, blue: Str) -> Text {
  title_for([[red.replace("COLOR", "Red"), "RD", ""], [blue.replace("COLOR", "Blue"), "BL", ""]])
}

test "a word that isn't shared goes just as a value does" {
  name = product_names[each(0..product_names.size)]
  for (layout, wanted) in layouts {
    written = layout.replace("NAME", name)
    title = title_for([
      [written.replace("COLOR", "Red").replace("SIZE", "S"), "1", ""],
      [written.replace("COLOR", "Tan").replace("SIZE", "M"), "2", ""],
    ])
    expect (layout, title) == (layout, wanted.replace("NAME", name))
  }
}

test "a name is shared, however each title sets it apart from the color" {
  name = each("Harbor Tee", "Café T-Shirt 1,5", "-5°C Bag", "Card 50 €", `Pan 10"`, "Pipe 1/2")
  var around: List<Text> = ["NAME", "NAME „COLOR“", "NAME【COLOR】", `{COLOR}NAME`]
  for mark in ",;:/|–—·•".chars { around.append(["NAME{mark}COLOR", "COLOR{mark}NAME"]) }
  for red in color_layouts + around {
    for blue in color_layouts + around {
      title = title_with_codes(red.replace("NAME", name), blue.replace("NAME", name))
      expect (red, blue, title) == (red, blue, name)
    }
  }
}

test "a hyphen, or a mark between digits, doesn't part shared words" {
  (red, blue) = each(("T-Shirt", "T-Top"), ("1/2", "1/4"), ("30/32", "30/34"), ("1,5", "1,7"))
  expect title_with_codes("Big {red}", "Big {blue}") == "Big"
}

test "a title is the style, or has only words from its items' titles" (seed: u64) {
  var rng = random.new(seed)
  words: List<Text> = ["a", "b", "ab", "é", "1", "COLOR", "SIZE"]
  all_marks = title_marks.char_list()
  var layout = ""
  for _ in 0..rng.below(16) {
    for _ in 0..rng.below(3) { layout.push_char(all_marks[rng.below(all_marks.size)]) }
    if rng.below(2) == 0 { layout.add(" ") }
    layout.add(words[rng.below(words.size)])
  }

  values: List<Text> = ["a", "b", "a b", "1", "-", "", "(é"]
  rows = Set.of(List.filled_by(3, _ => (rng.below(values.size), rng.below(values.size))))
  items = rows.map(((color, size)) => {
    title = layout.replace("COLOR", values[color]).replace("SIZE", values[size])
    cells: List<Text> = [title, values[color], values[size]]
    cells
  })

  title = title_for(items)
  known = items.flat_map(cells => words_in(cells[0]))
  expect title == "STYLE" or words_in(title).all(word => known.has(word))
  expect not title.is_blank()
}

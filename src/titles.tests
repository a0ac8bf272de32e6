// Tests products' titles: first on examples, then on titles that are made from a name and values,
// and last through the whole command.
import csv
import random
import server/scenarios
import ./runs { storefront }
import ./samples { one_style }
import ./trials { title_marks, words_in }

fn title_in(columns: Str, rows: [Text], carry: List<Text> = []) -> Text? {
  sample = one_style(columns, rows, attributes.Wishes { carry })
  column = sample.list.layout.title else panic("the sample has titles")
  shared_title(sample.list.items, column, sample.ranked)
}

// The items have no attributes.
fn title_from(titles: [Str]) -> Text? {
  title_in("title", titles.map(title => "\"{title.replace("\"", "\"\"")}\""))
}

expect title_from(["Classic Tee - Red - S", "Classic Tee - Blue - M"]) == "Classic Tee"
expect title_from(["Red Tee, S", "", "Blue TEE, M"]) == "Tee"
expect title_from(["Tee (Red, S)", "Tee (Red, M)"]) == "Tee Red"
expect title_from(["Salt & Pepper (Set) 1", "Salt & Pepper (Set) 2"]) == "Salt & Pepper (Set)"
expect title_from([" Wow - "]) == "Wow -"
expect title_from(["Cat - 1", "Dog - 2"]) is none
expect title_from([" "]) is none

test "words that aren't shared leave no stray punctuation" {
  expect title_from(["Tee - Red - Cotton", "Tee - Blue - Cotton"]) == "Tee - Cotton"
  expect title_from(["Tee ( Red ) Cotton", "Tee ( Blue ) Cotton"]) == "Tee Cotton"
  expect title_from(["Tee [Red, S]", "Tee [Red, M]"]) == "Tee Red"
  expect title_from(["Tee(Red, S)", "Tee(Red, M)"]) == "Tee Red"
  expect title_from(["Tee S (cotton", "Tee M (cotton"]) == "Tee cotton"
}

test "punctuation that served the shared words stays" {
  expect title_from(["Tee ( Big ) S", "Tee ( Big ) M"]) == "Tee ( Big )"
  expect title_from([`Board 10" x 2" Oak`, `Board 12" x 2" Oak`]) == `Board x 2" Oak`
  expect title_from(["Bag S -5°C", "Bag M -5°C"]) == "Bag -5°C"
  expect title_from(["Soap S & Dish", "Soap M & Dish"]) == "Soap & Dish"
}

test "a title keeps its minus sign" {
  expect title_in("title,Size", ["-5°C Bag S,S", "-5°C Bag M,M"]) == "-5°C Bag"
  expect title_from([`"Red/"-5°C" Bag`, `"Blue/"-5°C" Bag`]) == `-5°C" Bag`
}

test "a dash that ends a word is taken for a separator only just beside what went" {
  expect title_from(["Bracelet O- Red", "Bracelet O- Blue"]) == "Bracelet O"
  expect title_from(["Bracelet O-, Red, Steel", "Bracelet O-, Blue, Steel"]) == "Bracelet O-, Steel"
}

test "a mark is shared whatever the spaces around it" {
  expect title_from(["Card 50 € Red", "Card 50€ Blue"]) == "Card 50 €"
  expect title_from(["Red Case S24 +", "Case S24+ Blue"]) == "Case S24 +"
}

test "a lone mark between shared words stays if the other titles have one too" {
  expect title_from(["Salt & Pepper S", "Salt + Pepper M"]) == "Salt & Pepper"
  expect title_from(["T-Shirt - Cotton S", "T-Shirt Cotton M"]) == "T-Shirt Cotton"
}

test "a link stays where words went from the middle only if it means \"and\"" {
  (link, title) = each(("&", "Tea & Mug"), ("+", "Tea + Mug"), ("*", "Tea Mug"), ("~", "Tea Mug"))
  expect title_from(["Tea {link} Red Mug", "Tea {link} Blue Mug"]) == title
}

test "a number with another sign is only taken for a value if nothing else can be" {
  expect title_in("title,Pack", ["2 Lenses -2,2", "3 Lenses -2,3"]) == "Lenses -2"
  expect title_in("title,Size", ["Gel -250 ml,250 ml", "Gel -500 ml,500 ml"]) == "Gel"
}

test "titles that are all the same keep their values" {
  expect title_in("title,Color", ["Red or Blue Tee,Red", "Red or Blue Tee ,Blue", ",Green"])
    == "Red or Blue Tee"
}

test "only an attribute that varies is taken out, whether it's kept or dropped" {
  rows: List<Text> = ["Red Tea 1 kg,Red,S,1 kg", "Red Tea 2 kg,Red,M,2 kg"]
  expect title_in("title,Color,Size,Weight", rows) == "Red Tea"
  expect title_in("title,Color,Size,Weight", rows, ["Weight"]) == "Red Tea kg"
}

test "attributes are taken out in the file's order, and not by rank" {
  expect title_in("title,Shade,Color", ["Tee Sky Blue,Sky Blue,Blue", "Tee Sky Red,Sky Red,Red"])
    == "Tee"
  expect title_in("title,Color,Shade", ["Tee Sky Blue,Blue,Sky Blue", "Tee Sky Red,Red,Sky Red"])
    == "Tee Sky"
}

test "a blank title or value is left out of the test, but any other miss keeps every value" {
  rows: List<Text> = ["Gel 1 ml,1 ml", "Gel 2 ml,2 ml"]
  expect title_in("title,Size", rows + [" ,3 ml"]) == "Gel"
  expect title_in("title,Size", rows + ["Gel 3 ml, "]) == "Gel"
  expect title_in("title,Size", rows + ["Gel 3 ml,3ml"]) == "Gel ml"
  expect title_in("title,Size", rows + ["Gel - 3 ml,-"]) == "Gel ml"
}

test "a value is only found as whole words" {
  expect title_in("title,Size", ["S Men's Shirts,S", "M Men's Shirts,M"]) == "Men's Shirts"
  expect title_in("title,Pack", ["Socks 2-Pack,2", "Socks 3-Pack,3"]) == "Socks"
  expect title_in("title,Sleeve", ["Long-Sleeve Tee,Long", "Short-Sleeve Tee,Short"]) == "Tee"
  expect title_in("title,Size", ["Pipe 2 m 1/2 in,2 m", "Pipe 1 m 1/2 in,1 m"]) == "Pipe 1/2 in"
  expect title_in("title,Size", ["No 2 Pipe 1/2 in,2", "No 1 Pipe 1/2 in,1"]) == "No Pipe 1/2 in"
}

test "a value is found after a hyphen" {
  expect title_in("title,Size", ["Shampoo-250 ml,250 ml", "Shampoo-500 ml,500 ml"]) == "Shampoo"
  expect title_in("title,Color", ["Classic Tee-Red,Red", "Classic Tee-Blue,Blue"]) == "Classic Tee"
}

test "a hyphen only parts words if the values aren't found without that" {
  trimmed: List<Text> = ["White Tee Off-White Trim,White", "Red Tee Off-White Trim,Red"]
  expect title_in("title,Color", trimmed) == "Tee Off-White Trim"
  expect title_in("title,Color", ["Red Rock Boot-Red,Red", "Red Rock Boot-Black,Black"])
    == "Red Rock Boot"
  expect title_in("title,Size,Color", ["Boot-8-Red,8,Red", "Boot-9-Red,9,Red"]) == "Boot Red"
}

test "a slash only parts digits if the values aren't found without that" {
  expect title_in("title,Pack", ["16 Bolts 5/16 in,16", "5 Bolts 5/16 in,5"]) == "Bolts 5/16 in"
  expect title_in("title,Pack", ["Bolts-16 5/16 in,16", "Bolts-5 5/16 in,5"]) == "Bolts 5/16 in"
  expect title_in("title,Pack", ["Bolts 5/16 in,16", "Big Bolts 5/16 in,5"]) == "Bolts in"
}

test "a title that's nothing but its values shares no word" {
  expect title_in("title,Size", ["250 ml,250 ml", "(500 ml),500 ml"]) is none
  expect title_in("title,Size", ["Gel 250 ml,250 ml", "500 ml,500 ml"]) is none
}

test "one title among blanks names the product" {
  expect title_in("title,Color", ["Tee Red,Red", ",Blue"]) == "Tee Red"
}

test "a value isn't parted from a word by an underscore, or by a hyphen after it" {
  expect title_in("title,Color", ["Big Tee_Red,Red", "Big Tee_Blue,Blue"]) == "Big"
  expect title_in("title,Color", ["Big Red-Tee,Red", "Big Blue-Tee,Blue"]) == "Big"
}

// Returns a number for each item, which those with equal titles share.
fn designs_in(columns: Str, rows: [Text]) -> List<Size> {
  sample = one_style(columns, rows)
  equal_titles(sample.list.items, sample.list.layout.title, sample.ranked).classes
}

test "titles are equal if they have the same words in the same order" {
  expect designs_in("title", [
    "Cat Mug", "cat  MUG!", "Cat(Mug)", "Cat - Mug", "Mug Cat", "Cat-Mug",
  ]) == [0, 0, 0, 0, 1, 2]
}

test "a blank title is equal to one that has no words left" {
  expect designs_in("title,Color", [" ,Red", "Mug Red,Red", "Blue,Blue", "Mug-Blue,Blue", ",Tan"])
    == [0, 1, 0, 1, 0]
}

test "titles are compared with their values, if they're all the same or one lacks its own" {
  expect designs_in("title,Color", ["Red Blue Mug,Red", "Red Blue Mug,Blue", ",Red"]) == [0, 0, 1]
  expect designs_in("title,Color", ["Mug Red,Red", "Mug Blue,Blue", "Mug,Tan"]) == [0, 1, 2]
}

// Returns the title of the one product that these items make. Each has a title, a color and a size.
fn title_for(items: [List<Text>]) -> Text {
  var writer = csv.Writer.for_programs(',')
  writer.write_row(["sku", "style", "price", "quantity", "title", "Color", "Size"])
  for at, cells in items {
    fixed: List<Text> = ["{at}", "STYLE", "1", "1"]
    writer.write_row(fixed + cells)
  }

  products = samples.read(writer.take_text()).regroup().products
  expect products.size == 1
  products[0].title
}

// The values share words with each other, and with the names.
const product_names: List<Text> = [
  "Tee",
  "Men's Blue Ridge T-Shirt",
  "Salt & Pepper (Set)",
  "Galaxy S24+",
  "Cola, 1,5 l",
  "„Alm“ Mug",
  "-5°C Bag",
]

const color_pairs: List<List<Text>> = [
  ["Red", "Blue"],
  ["Light Blue", "Dark Blue"],
  ["Blue", "Navy Blue"],
  ["Black/Écru", "Écru & Tan"],
]

const size_pairs: List<List<Text>> = [
  ["S", "M"],
  ["250 ml", "500 ml"],
  ["5", "5 1/2"],
  ["10\" wide", "12\" wide"],
  ["25 €", "50 €"],
]

// Each has a way to write an item's title, and the title that its product should get.
const layouts: List<(Text, Text)> = [
  ("NAME COLOR SIZE", "NAME"),
  ("NAME - SIZE - COLOR", "NAME"),
  ("NAME, COLOR, SIZE.", "NAME"),
  ("NAME (COLOR / SIZE)", "NAME"),
  ("NAME—COLOR/SIZE", "NAME"),
  ("NAME| COLOR [SIZE]", "NAME"),
  ("NAME(COLOR,SIZE) Pro", "NAME Pro"),
  ("NAME ( COLOR ) [ SIZE ] Pro", "NAME Pro"),
  ("NAME \"COLOR\" / SIZE Pro", "NAME Pro"),
  ("NAME - COLOR / SIZE - Pro", "NAME - Pro"),
  ("NAME, COLOR, SIZE, Pro", "NAME, Pro"),
  ("NAME COLOR SIZE | Pro", "NAME | Pro"),
  ("NAME - COLOR, SIZE (Pro)", "NAME (Pro)"),
  ("NAME (Pro, COLOR, SIZE, New)", "NAME (Pro, New)"),
  ("NAME [COLOR / Pro / SIZE] New", "NAME Pro New"),
  ("NAME \"Pro COLOR\" SIZE", "NAME Pro"),
]

test "a product gets back the name that its items' titles were made from" {
  name = product_names[each(0..product_names.size)]
  colors = color_pairs[each(0..color_pairs.size)]
  sizes = size_pairs[each(0..size_pairs.size)]
  for (layout, wanted) in layouts {
    var items = List<List<Text>>()
    for color in colors {
      for size in sizes {
        title = layout.replace("COLOR", color).replace("SIZE", size).replace("NAME", name)
        items.push([title, color.upper_ascii(), " {size}"])
      }
    }

    expect (layout, title_for(items)) == (layout, wanted.replace("NAME", name))
  }
}

test "any separator may part a name from the values, with or without spaces" {
  name = product_names[each(0..product_names.size)]
  colors = color_pairs[each(0..color_pairs.size)]
  sizes = size_pairs[each(0..size_pairs.size)]
  for mark in ",;:-/|–—·•".chars {
    for between in ["{mark}", "{mark} ", " {mark} "] {
      items = colors.flat_map(color => sizes.map(size => {
        cells: List<Text> = ["{name}{between}{color}{between}{size}", color, size]
        cells
      }))

      expect (between, title_for(items)) == (between, name)
    }
  }
}

test "a number keeps its minus sign, wherever it is among the values" {
  between = each(" ", " - ", ", ", " / ", "/", ",", "|", ": ")
  around = each(("", ""), ("(", ")"))
  parts: List<Text> = ["Bag", "COLOR", "SIZE"]
  at = each(0..=parts.size)
  layout = (parts[..at] + ["{around.0}-5°C{around.1}"] + parts[at..]).join(between)
  title = title_for([
    [layout.replace("COLOR", "Red").replace("SIZE", "S"), "Red", "S"],
    [layout.replace("COLOR", "Blue").replace("SIZE", "M"), "Blue", "M"],
  ])
  expect title.contains("-5°C")
}

// Each item's title is the layout with its own color. They have no size.
fn title_in_colors(layout: Str, colors: List<Text> = ["Red", "Blue"]) -> Text {
  title_for(colors.map(color => {
    cells: List<Text> = [layout.replace("COLOR", color), color, ""]
    cells
  }))
}

const color_layouts: List<Text> = [
  "NAME COLOR", "NAME - COLOR", "NAME, COLOR", "NAME/COLOR", "NAME (COLOR)", "NAME(COLOR).",
  "COLOR NAME", "COLOR | NAME", "COLOR/NAME", "[COLOR] NAME", "(NAME, COLOR)", "[COLOR / NAME]",
  "NAME + COLOR", "COLOR ~ NAME", "NAME ' COLOR '", "NAME * ( COLOR )",
]

test "a name keeps any symbol, whichever side of it a value was on" {
  symbol = each("€", "$", "%", "<", "≥", "#", "°", "™", "★★", "±", "−", "++", "!", "\"")
  name = each("Card 50 X", "Card 50X", "X 50 Card", "Card (X)", "Card (50 X)").replace("X", symbol)
  for layout in color_layouts {
    expect (layout, title_in_colors(layout.replace("NAME", name))) == (layout, name)
  }
}

test "a name keeps a mark that could be a separator, unless it's beside what went" {
  name = each("Bracelet O-", "Case S24 +", "Offer *", "Tea ~", "Salt &", "Bracelet O (-)")
  layout =
    each("COLOR NAME", "COLOR - NAME", "(COLOR, NAME)", "NAME, COLOR", "NAME - COLOR", "NAME/COLOR")
  expect title_in_colors(layout.replace("NAME", name)) == name
}

test "a mark goes with the value that it's part of" {
  colors = each(["25 €", "50 €"], ["€ 25", "€ 50"], ["< 5 kg", "< 9 kg"], ["5 ★ ★", "9 ★ ★"])
  for layout in color_layouts {
    title = title_in_colors(layout.replace("NAME", "Card"), colors.map(color => "{color}"))
    expect (layout, title) == (layout, "Card")
  }
}

test "a title doesn't end in a mark that only some of its items have" {
  (own, other) = each((" €", " $"), ("-", "+"), (" +", ""), (" ★★", " ★★★"), (",", ""), (" -", ""))
  layout = each("COLOR NAME", "COLOR - NAME", "NAME, COLOR", "(COLOR, NAME)")
  expect title_for([
    [layout.replace("COLOR", "Red").replace("NAME", "T-Shirt O{own}"), "Red", ""],
    [layout.replace("COLOR", "Blue").replace("NAME", "T-Shirt O{other}"), "Blue", ""],
  ]) == "T-Shirt O"
}

test "a number keeps its minus sign, whatever is around it" (seed: u64) {
  var rng = random.new(seed)
  betweens: List<Text> = [
    " ", " - ", ", ", "/", ",", "|", " + ", " (", ") ", "[", "]", " \"", "\" ", "/\"",
  ]
  number = each("-5°C", "–5°C", "-.50", "-1,5", "-$5", "-2")

  // The first item's size is 2, which mustn't be mistaken for -2.
  var parts: List<Text> = ["Bag", "COLOR", "SIZE", number]
  rng.shuffle(edit parts)
  layout = parts.map(part => betweens[rng.below(betweens.size)] + part).join("")
  title = title_for([
    [layout.replace("COLOR", "Red").replace("SIZE", "2"), "Red", "2"],
    [layout.replace("COLOR", "Blue").replace("SIZE", "2 XL"), "Blue", "2 XL"],
  ])
  expect title.contains(number)
}

// The colors are in the titles, but their column has codes, so the titles' words have to be
// compared.
fn title_with_codes(red: Str, blue: Str) -> Text {
  title_for([[red.replace("COLOR", "Red"), "RD", ""], [blue.replace("COLOR", "Blue"), "BL", ""]])
}

test "a word that isn't shared goes just as a value does" {
  name = product_names[each(0..product_names.size)]
  for (layout, wanted) in layouts {
    written = layout.replace("NAME", name)
    title = title_for([
      [written.replace("COLOR", "Red").replace("SIZE", "S"), "1", ""],
      [written.replace("COLOR", "Tan").replace("SIZE", "M"), "2", ""],
    ])
    expect (layout, title) == (layout, wanted.replace("NAME", name))
  }
}

test "a name is shared, however each title sets it apart from the color" {
  name = each("Harbor Tee", "Café T-Shirt 1,5", "-5°C Bag", "Card 50 €", `Pan 10"`, "Pipe 1/2")
  var around: List<Text> = ["NAME", "NAME „COLOR“", "NAME【COLOR】", `{COLOR}NAME`]
  for mark in ",;:/|–—·•".chars { around.append(["NAME{mark}COLOR", "COLOR{mark}NAME"]) }
  for red in color_layouts + around {
    for blue in color_layouts + around {
      title = title_with_codes(red.replace("NAME", name), blue.replace("NAME", name))
      expect (red, blue, title) == (red, blue, name)
    }
  }
}

test "a hyphen, or a mark between digits, doesn't part shared words" {
  (red, blue) = each(("T-Shirt", "T-Top"), ("1/2", "1/4"), ("30/32", "30/34"), ("1,5", "1,7"))
  expect title_with_codes("Big {red}", "Big {blue}") == "Big"
}

test "a title is the style, or has only words from its items' titles" (seed: u64) {
  var rng = random.new(seed)
  words: List<Text> = ["a", "b", "ab", "é", "1", "COLOR", "SIZE"]
  all_marks = title_marks.char_list()
  var layout = ""
  for _ in 0..rng.below(16) {
    for _ in 0..rng.below(3) { layout.push_char(all_marks[rng.below(all_marks.size)]) }
    if rng.below(2) == 0 { layout.add(" ") }
    layout.add(words[rng.below(words.size)])
  }

  values: List<Text> = ["a", "b", "a b", "1", "-", "", "(é"]
  rows = Set.of(List.filled_by(3, _ => (rng.below(values.size), rng.below(values.size))))
  items = rows.map(((color, size)) => {
    title = layout.replace("COLOR", values[color]).replace("SIZE", values[size])
    cells: List<Text> = [title, values[color], values[size]]
    cells
  })

  title = title_for(items)
  known = items.flat_map(cells => words_in(cells[0]))
  expect title == "STYLE" or words_in(title).all(word => known.has(word))
  expect not title.is_blank()
}

test "a title keeps no scrap of a size or a color" with scenarios {
  list = """
    sku,style,title,Color,Size,price,quantity
    S1,SHAM,Shampoo 250 ml,,250 ml,6.00,3
    S2,SHAM,Shampoo 500 ml,,500 ml,10.00,3
    T1,TEE,Tee - Light Blue,Light Blue,,19.00,3
    T2,TEE,Tee - Dark Blue,Dark Blue,,19.00,3
    B1,BOOT,Red Rock Boot - Red,Red,,90.00,3
    B2,BOOT,Red Rock Boot - Black,Black,,90.00,3
    C1,CLOG,Red Rock Clog 8,Red,8,60.00,3
    C2,CLOG,Red Rock Clog 9,Red,9,60.00,3
    C3,CLOG,Red Rock Clog 8,Black,8,60.00,3
    C4,CLOG,Red Rock Clog 9,Black,9,60.00,3
    """
  expect storefront(list) == [
    "10 items in 4 styles became 4 products, with 0 compromises.",
    "Shampoo: Size",
    "Tee: Color",
    "Red Rock Boot: Color",
    "Red Rock Clog: Color, Size",
  ]
}

test "a slash parts a phone's memory from its storage, but not a half" with scenarios {
  list = """
    sku,style,title,Storage,Pack,Color,price,quantity
    A1,PHONE,Phone 8/128 GB,128 GB,,,19.00,4
    A2,PHONE,Phone 8/256 GB,256 GB,,,19.00,4
    A3,PIPE,Pipe 1/2 in Red,,1,Red,19.00,4
    A4,PIPE,Pipe 1/2 in Blue,,1,Blue,19.00,4
    A5,PIPE,Pipe 1/2 in Red,,2,Red,19.00,4
    A6,PIPE,Pipe 1/2 in Blue,,2,Blue,19.00,4
    """
  expect storefront(list) == [
    "6 items in 2 styles became 2 products, with 0 compromises.",
    "Phone 8: Storage",
    "Pipe 1/2 in: Pack, Color",
  ]
}

// Returns the title of a red item and its blue twin.
fn title_of_twins(red: Str) -> Text {
  var writer = csv.Writer.for_programs(',')
  writer.write_row(["sku", "style", "title", "Color", "price", "quantity"])
  writer.write_row(["A1", "S1", red, "Red", "19.00", "4"])
  writer.write_row(["A2", "S1", red.replace("Red", "Blue"), "Blue", "19.00", "4"])
  made = runs.run(writer.take_text())
  expect made.summary == "2 items in 1 style became 1 product, with 0 compromises."
  made.variants[0].title
}

test "a title keeps its signs and symbols" with scenarios {
  expect title_of_twins("(-5°C, Red) Bag") == "-5°C Bag"
  expect title_of_twins("-.50 Lens Red") == "-.50 Lens"
  expect title_of_twins("Red Bracelet O-") == "Bracelet O-"
  expect title_of_twins("Red Case S24 +") == "Case S24 +"
  expect title_of_twins("Card 50 € Red") == "Card 50 €"
  expect title_of_twins("< 0.5% Ale Red") == "< 0.5% Ale"
  expect title_of_twins(`Pan 10"/Red`) == `Pan 10"`
}

test "a title loses the marks that only served its color" with scenarios {
  red = each(
    "Tee - Red",
    "Tee- Red",
    "Tee + Red",
    "Red * Tee",
    "Tee ~ Red",
    `Tee "Red"`,
    "Tee Red!",
  )
  expect title_of_twins(red) == "Tee"
}

test "a title keeps a shared word that touches a bracket or a separator" with scenarios {
  list = """
    sku,style,title,Color,price,quantity
    A1,S1,Café Mug,White,19.00,4
    A2,S1,Café Mug(Black),Black,19.00,4
    A3,S2,Harbor Tee(Red),RD,19.00,4
    A4,S2,Harbor Tee(Blue),BL,19.00,4
    A5,S3,Tee/Red,Red,19.00,4
    A6,S3,Tee/Navy,Blue,19.00,4
    A7,S4,"Tee,Cotton,Red",Red,19.00,4
    A8,S4,"Tee, Cotton, Blue",Blue,19.00,4
    """
  expect storefront(list) == [
    "8 items in 4 styles became 4 products, with 0 compromises.",
    "Café Mug: Color",
    "Harbor Tee: Color",
    "Tee: Color",
    "Tee,Cotton: Color",
  ]
}

test "an unknown mark stays, and a dash between a bracket and a number is a minus" with scenarios {
  list = """
    sku,style,title,Color,price,quantity
    A1,S1,Tee > Red,Red,19.00,4
    A2,S1,Tee > Blue,Blue,19.00,4
    A3,S2,Jean (Red)-501,Red,19.00,4
    A4,S2,Jean (Blue)-501,Blue,19.00,4
    """
  expect storefront(list) == [
    "4 items in 2 styles became 2 products, with 0 compromises.",
    "Tee >: Color",
    "Jean -501: Color",
  ]
}

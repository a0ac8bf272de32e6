import ./samples { one_style }

fn title_in(columns: Str, rows: [Text], carry: List<Text> = []) -> Text? {
  sample = one_style(columns, rows, attributes.Wishes { carry })
  column = sample.list.layout.title else panic("the sample has titles")
  shared_title(sample.list.items, column, sample.ranked)
}

// The items have no attributes.
fn title_from(titles: [Str]) -> Text? {
  title_in("title", titles.map(title => "\"{title.replace("\"", "\"\"")}\""))
}

expect title_from(["Classic Tee - Red - S", "Classic Tee - Blue - M"]) == "Classic Tee"
expect title_from(["Red Tee, S", "", "Blue TEE, M"]) == "Tee"
expect title_from(["Tee (Red, S)", "Tee (Red, M)"]) == "Tee Red"
expect title_from(["Salt & Pepper (Set) 1", "Salt & Pepper (Set) 2"]) == "Salt & Pepper (Set)"
expect title_from([" Wow - "]) == "Wow -"
expect title_from(["Cat - 1", "Dog - 2"]) is none
expect title_from([" "]) is none

test "words that aren't shared leave no stray punctuation" {
  expect title_from(["Tee - Red - Cotton", "Tee - Blue - Cotton"]) == "Tee - Cotton"
  expect title_from(["Tee ( Red ) Cotton", "Tee ( Blue ) Cotton"]) == "Tee Cotton"
  expect title_from(["Tee [Red, S]", "Tee [Red, M]"]) == "Tee Red"
  expect title_from(["Tee(Red, S)", "Tee(Red, M)"]) == "Tee Red"
  expect title_from(["Tee S (cotton", "Tee M (cotton"]) == "Tee cotton"
}

test "punctuation that served the shared words stays" {
  expect title_from(["Tee ( Big ) S", "Tee ( Big ) M"]) == "Tee ( Big )"
  expect title_from([`Board 10" x 2" Oak`, `Board 12" x 2" Oak`]) == `Board x 2" Oak`
  expect title_from(["Bag S -5°C", "Bag M -5°C"]) == "Bag -5°C"
  expect title_from(["Soap S & Dish", "Soap M & Dish"]) == "Soap & Dish"
}

test "a title keeps its minus sign" {
  expect title_in("title,Size", ["-5°C Bag S,S", "-5°C Bag M,M"]) == "-5°C Bag"
  expect title_from([`"Red/"-5°C" Bag`, `"Blue/"-5°C" Bag`]) == `-5°C" Bag`
}

test "a dash that ends a word is taken for a separator only just beside what went" {
  expect title_from(["Bracelet O- Red", "Bracelet O- Blue"]) == "Bracelet O"
  expect title_from(["Bracelet O-, Red, Steel", "Bracelet O-, Blue, Steel"]) == "Bracelet O-, Steel"
}

test "a mark is shared whatever the spaces around it" {
  expect title_from(["Card 50 € Red", "Card 50€ Blue"]) == "Card 50 €"
  expect title_from(["Red Case S24 +", "Case S24+ Blue"]) == "Case S24 +"
}

test "a lone mark between shared words stays if the other titles have one too" {
  expect title_from(["Salt & Pepper S", "Salt + Pepper M"]) == "Salt & Pepper"
  expect title_from(["T-Shirt - Cotton S", "T-Shirt Cotton M"]) == "T-Shirt Cotton"
}

test "a link stays where words went from the middle only if it means \"and\"" {
  (link, title) = each(("&", "Tea & Mug"), ("+", "Tea + Mug"), ("*", "Tea Mug"), ("~", "Tea Mug"))
  expect title_from(["Tea {link} Red Mug", "Tea {link} Blue Mug"]) == title
}

test "a number with another sign is only taken for a value if nothing else can be" {
  expect title_in("title,Pack", ["2 Lenses -2,2", "3 Lenses -2,3"]) == "Lenses -2"
  expect title_in("title,Size", ["Gel -250 ml,250 ml", "Gel -500 ml,500 ml"]) == "Gel"
}

test "titles that are all the same keep their values" {
  expect title_in("title,Color", ["Red or Blue Tee,Red", "Red or Blue Tee ,Blue", ",Green"])
    == "Red or Blue Tee"
}

test "only an attribute that varies is taken out, whether it's kept or dropped" {
  rows: List<Text> = ["Red Tea 1 kg,Red,S,1 kg", "Red Tea 2 kg,Red,M,2 kg"]
  expect title_in("title,Color,Size,Weight", rows) == "Red Tea"
  expect title_in("title,Color,Size,Weight", rows, ["Weight"]) == "Red Tea kg"
}

test "attributes are taken out in the file's order, and not by rank" {
  expect title_in("title,Shade,Color", ["Tee Sky Blue,Sky Blue,Blue", "Tee Sky Red,Sky Red,Red"])
    == "Tee"
  expect title_in("title,Color,Shade", ["Tee Sky Blue,Blue,Sky Blue", "Tee Sky Red,Red,Sky Red"])
    == "Tee Sky"
}

test "a blank title or value is left out of the test, but any other miss keeps every value" {
  rows: List<Text> = ["Gel 1 ml,1 ml", "Gel 2 ml,2 ml"]
  expect title_in("title,Size", rows + [" ,3 ml"]) == "Gel"
  expect title_in("title,Size", rows + ["Gel 3 ml, "]) == "Gel"
  expect title_in("title,Size", rows + ["Gel 3 ml,3ml"]) == "Gel ml"
  expect title_in("title,Size", rows + ["Gel - 3 ml,-"]) == "Gel ml"
}

test "a value is only found as whole words" {
  expect title_in("title,Size", ["S Men's Shirts,S", "M Men's Shirts,M"]) == "Men's Shirts"
  expect title_in("title,Pack", ["Socks 2-Pack,2", "Socks 3-Pack,3"]) == "Socks"
  expect title_in("title,Sleeve", ["Long-Sleeve Tee,Long", "Short-Sleeve Tee,Short"]) == "Tee"
  expect title_in("title,Size", ["Pipe 2 m 1/2 in,2 m", "Pipe 1 m 1/2 in,1 m"]) == "Pipe 1/2 in"
  expect title_in("title,Size", ["No 2 Pipe 1/2 in,2", "No 1 Pipe 1/2 in,1"]) == "No Pipe 1/2 in"
}

test "a value is found after a hyphen" {
  expect title_in("title,Size", ["Shampoo-250 ml,250 ml", "Shampoo-500 ml,500 ml"]) == "Shampoo"
  expect title_in("title,Color", ["Classic Tee-Red,Red", "Classic Tee-Blue,Blue"]) == "Classic Tee"
}

test "a hyphen only parts words if the values aren't found without that" {
  trimmed: List<Text> = ["White Tee Off-White Trim,White", "Red Tee Off-White Trim,Red"]
  expect title_in("title,Color", trimmed) == "Tee Off-White Trim"
  expect title_in("title,Color", ["Red Rock Boot-Red,Red", "Red Rock Boot-Black,Black"])
    == "Red Rock Boot"
  expect title_in("title,Size,Color", ["Boot-8-Red,8,Red", "Boot-9-Red,9,Red"]) == "Boot Red"
}

test "a slash only parts digits if the values aren't found without that" {
  expect title_in("title,Pack", ["16 Bolts 5/16 in,16", "5 Bolts 5/16 in,5"]) == "Bolts 5/16 in"
  expect title_in("title,Pack", ["Bolts-16 5/16 in,16", "Bolts-5 5/16 in,5"]) == "Bolts 5/16 in"
  expect title_in("title,Pack", ["Bolts 5/16 in,16", "Big Bolts 5/16 in,5"]) == "Bolts in"
}

test "a title that's nothing but its values shares no word" {
  expect title_in("title,Size", ["250 ml,250 ml", "(500 ml),500 ml"]) is none
  expect title_in("title,Size", ["Gel 250 ml,250 ml", "500 ml,500 ml"]) is none
}

// Returns a number for each item, which those with equal titles share.
fn designs_in(columns: Str, rows: [Text]) -> List<Size> {
  sample = one_style(columns, rows)
  equal_titles(sample.list.items, sample.list.layout.title, sample.ranked).classes
}

test "titles are equal if they have the same words in the same order" {
  expect designs_in("title", [
    "Cat Mug", "cat  MUG!", "Cat(Mug)", "Cat - Mug", "Mug Cat", "Cat-Mug",
  ]) == [0, 0, 0, 0, 1, 2]
}

test "a blank title is equal to one that has no words left" {
  expect designs_in("title,Color", [" ,Red", "Mug Red,Red", "Blue,Blue", "Mug-Blue,Blue", ",Tan"])
    == [0, 1, 0, 1, 0]
}

test "titles are compared with their values, if they're all the same or one lacks its own" {
  expect designs_in("title,Color", ["Red Blue Mug,Red", "Red Blue Mug,Blue", ",Red"]) == [0, 0, 1]
  expect designs_in("title,Color", ["Mug Red,Red", "Mug Blue,Blue", "Mug,Tan"]) == [0, 1, 2]
}

test "one title among blanks names the product" {
  expect title_in("title,Color", ["Tee Red,Red", ",Blue"]) == "Tee Red"
}

test "a value isn't parted from a word by an underscore, or by a hyphen after it" {
  expect title_in("title,Color", ["Big Tee_Red,Red", "Big Tee_Blue,Blue"]) == "Big"
  expect title_in("title,Color", ["Big Red-Tee,Red", "Big Blue-Tee,Blue"]) == "Big"
}

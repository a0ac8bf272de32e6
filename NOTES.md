# Notes

## Open questions
- Is a dash between a bracket and a number a minus? Rule 19 makes that the safer guess, so
  "[Red]-5°C Bag" gives "-5°C Bag". But then "Jean (Blue)-501" gives "Jean -501".
- Should other marks that shops put between words go beside a value, as separators do? They're taken
  for shared marks, so "Tee > Red" gives "Tee >", and so it is with "**" and a full-width "｜".

## Rules that must always hold
1. Every stock code appears exactly once, with its price and quantity unchanged.
2. No two variants of a product have the same option values.
3. No combination is offered that the shop never sold.
4. Every product fits the storefront's limits on options and variants.
5. No menu asks the shopper for something that's already settled by the other menus.
6. Every compromise is in the report.
7. My own list is never overwritten, and a list that's refused changes no file.
8. Unless I prefer it, a serial number isn't a menu where better-ranked attributes tell the product's
   items apart.
9. A product's title, before any split's values are added, is its style or has only words from its
   items' titles.
10. Items of a style with equal titles share a product, unless that title has lookalikes of its own
    or the variant limit splits them.
11. No menu has two values that differ only in case or in the kind or length of a gap between words.
12. A split part's name gives only values that it has, and counts the rest correctly.
13. A menu's positions run from 1 with no gaps, one for each of its values.
14. A variant shows only its own cell's value, or what my values file says for it, which only
    `--max-length` may cut. That file is never overwritten.
15. Without `--sort`, `--values` or `--max-length`, both results are exactly as they were before
    those options, apart from faults that have been mended since.
16. With `--max-length N`, no option value in the catalog has more than N characters.
17. Without `--max-length`, both results are exactly as they were before that option, apart from
    faults that have been mended since.
18. A varying attribute that a split leaves out of a part's menus and name is in the report, unless
    it's blank throughout that part.
19. A number that stays in a title keeps the minus sign that all its items' titles give it.
20. A number that the program adds to a value is never cut.

## Other rules
**The list**
- Its separator may be a comma, a semicolon, a tab or a bar, and the catalog uses the same one.
- Column names, styles and attribute values match whatever their case and the spaces around them. Any
  run of white space inside them, with tabs, line breaks or no-break spaces, matches a single space,
  but "LightBlue" isn't "Light Blue". Unless the values file has it, a menu shows a value as its
  product's first item in the list spells it. The report gives the other spellings.
- Stock codes that differ in case, or in the spaces inside them, are different.
- Prices and quantities are copied as text, and aren't checked.
- Empty rows are skipped, even above the header.
- A blank or repeated stock code, a row of the wrong length, a repeated column name or one that the
  catalog adds refuses the whole list. It adds the position columns only when it's sorted.
- A column that an option names but the list lacks refuses the list. Options that contradict each
  other are a wrong command.
- An item with a blank style is a product by itself.

**Options**
- The storefront offers only the variants that the catalog lists, unless `--no-gaps` is given. So a
  style in Red S, Red M and Blue S keeps a Color menu and a Size menu.
- Unless they're preferred, the title column and these are never options: title, name, description,
  notes, id, barcode, upc, ean, gtin, isbn, mpn, image, image url, url, cost, msrp, sale price,
  compare at price, and any nameless column. A `_` or a `-` may take the place of a space.
- A nameless column goes by its number, as in "column 9", in the report and in a menu. `--prefer ""`
  picks the first such column.
- Attributes rank in five tiers: preferred ones; then color, size, material, flavor, scent, finish,
  pattern, fit, length and width; then the rest in the file's order; then weights; and last, serial
  numbers (README.md says which columns those are). A weight's name has the word "weight" or
  "grams", as in "Net weight(g)", and it's a weight even if all its values differ.
- An attribute is dropped if it follows from one other of as good a tier. Then, from the lowest rank
  up, so is each that follows from the rest together. A dropped attribute's column is still copied.
- So if a serial number is all that tells two items apart, it becomes their style's only option.
  `--carry` prevents that.
- An attribute that follows only by chance is dropped and reported too, as the color is in a style
  with just Red S, Red M and Blue L.
- While there are too many options, the two shortest menus are combined, as in "Slim / Zip". With
  `--no-gaps`, two menus that have gaps between them go first. Menus keep the file's order, and so do
  their values unless they're sorted.
- A blank value is shown as "Not specified". A label or an option's name that would look like
  another gets a number, as in "Not specified (2)". The number is the first that doesn't make it
  another item's real value.

**Products**
- Lookalikes, which are items that no attribute tells apart, go in separate products. Titles never
  part a style that has none.
- In a style that has some, items with equal titles form a set. If some of those are lookalikes, the
  second of each form another set, the third of each another, and so on. In the order of their first
  items, each set goes whole into the first product that has no lookalike of any of its items, or
  else starts a new one. Items keep the file's order within a product, unless they're sorted.
- Titles are equal if the same words remain, in order, once the style's varying values are out of
  them (README.md says how). Case and the marks around a word don't count, so "Mug(Cat)" equals
  "MUG - Cat", and "S24+" equals "S24". "Cat-Mug" is one word, and a blank title has none.
- A style with too many items is split by the option that promises the fewest products, with as many
  of its values in each as fit. In a tie, one that needs no second split goes first, and then the
  better-ranked. That isn't always the fewest possible. Each part gets its own options.
- A part of a split style adds its values to the style's title, as in "Tee (Red, Blue)". The style's
  title is found before the split, but a part whose items have no titles goes by the style.
- A "Hid" line spells its value as a menu would, but never cuts it. Those lines come first under their
  product, in the columns' order. Separating lookalikes isn't a split, so it gives none.
- A part with more than three values is named by its first two and a count of the rest, as in
  "Jean (30, 40 and 2 more)". So it is in the handle and the report.
- One title among blanks names the product, with its values left in. So "Tee Red" also names a product
  whose other item is blue and has no title.
- Titles share a word whatever its case and the marks around it, and the first title's spelling is
  used.
- If an item's title is nothing but its values, no word is shared, and the title is the style.
- A bracket or a separator parts a value from the next word with no space, as in "Blue/S",
  "Shampoo(250 ml)" and "Tee-Red". Other marks join words, so "Men's" and "1.5" stay whole, and Red
  isn't found in "Tee_Red" or "Tee.Red". Nor is it in "Red-Tee".
- A hyphen in a title parts words only if an attribute's values aren't all found otherwise. It never
  does between digits, and the first word of "2-Pack" or "Long-Sleeve" isn't a value by itself.
- An attribute's values are looked for with hyphens parting words, then with slashes parting digits,
  and only then with both. Only the digits that touch a slash count, so "8.5/9" is never parted.
- A dash is a minus if a number such as "5", ".50" or "$5" follows it, and it starts the title or
  follows a space, a separator, a bracket or an opening quote. So "Mark-5" has none, but "(Red)-5" has.
- A value of 2 is only found in "-2", or the other way round, if the title has it nowhere else.
- Only attributes' values are taken out of titles, so those of a carried column or a detail aren't.
- Where words went from the middle of a title, one separator stays, as in "Tee - Cotton". Brackets
  go if they lost their first or last word, so "Tee (Red, S)" and "Tee (Red, M)" give "Tee Red".
- A lone &, +, * or ~, or a dash that ends a word, isn't beside what went if a separator comes between
  it and the value after it. So "Bracelet O-, Red" and "Case S24 +/Red" keep their signs.
- A repeated mark is one sign, so "++" isn't a lone +, and "★★" isn't shared with "★★★".
- A lone mark goes with a value that has it, as in "25 €". The stop in "Tee (Red)." goes with the
  bracket.
- A lone mark or a separator that isn't shared goes from the title's ends. Between two words that
  stay, a lone one stays if each other title has some lone mark. So "Salt & Pepper" and "Salt + Pepper"
  give the first.
- A handle is the style and those values, in lower case with hyphens, and a number if it's taken.
  That number never makes it another style's own handle.

**Sorting**
- Whether values are all sizes or all numbers is judged over the whole style, leaving out blanks and
  those in the values file. So all of a style's products agree on the order.
- Numbers are sorted only if all have the same unit or all have none. So "500" and "1 l" stay as they
  first appear.
- Numbers are compared exactly, however long they are. "8", "08" and "8.0" tie, as "S" and "Small" do,
  but they're still different values. ".5" and "+5" aren't numbers, and "1,5" is 1 followed by ",5".
- Styles, and the products that lookalikes make, keep their order. Spellings, titles and the numbers
  on clashing labels still go by the list's order.
- Since a split fills its parts in order, sorting can change how many there are, and which option a
  style is split by.

**The values file**
- Its separator needn't be the list's. Its columns may be in any order, and others are ignored. A row
  may be repeated.
- Its own faults, and being in the results' way, are reported ahead of anything that refuses the list.
- A column can't be an option if it's the stock code, style, price or quantity, is carried, or is a
  detail or the title and isn't preferred. A nameless column can't be named.
- A value that's shown as "Not specified" is still different from a blank.
- A split part's name and handle have the shown values.
- An attribute is looked for in titles if its own cells vary, even if they're all shown alike. So
  "Tee Light Grey" and "Tee Light Gray" give "Tee", and are one design.

**Cutting values**
- A value that fits is never changed. So at 15, "Organic Cotton Jersey" becomes "Organic Cot (2)" if
  its menu also has "Organic Cotton", whichever comes first.
- Of the values that are cut alike, whatever their case and spacing, the first in the list keeps the
  plain cut, even if the menus are sorted. The rest are cut to leave room for a number, which never
  makes them another of the menu's values, whole or cut.
- A value that already had a number added gives way to any value without one that's cut alike,
  whichever comes first. It then gets the next of those numbers in place of its own.
- A number that's in my own cell is cut like any other text.
- Those numbers count up from 2, in one run for all of a menu's values that have the same first
  N - 10 characters.
- A value that's cut and numbered is one compromise, and its "Shortened" line has the number. Those
  lines come last under their product, menu by menu, in the list's order.

**Saving**
- An earlier catalog and report in the folder are replaced. A run that's cut short may leave a whole
  catalog with no report, but never with another run's.

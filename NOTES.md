# Notes

## Rules that must always hold
1. Every stock code appears exactly once, with its price and quantity unchanged.
2. No two variants of a product have the same option values, and no menu has two values that differ
   only in case or in the kind or length of a gap between words.
3. No combination is offered that the shop never sold.
4. Every product fits the storefront's limits on options, on variants and, with `--max-length`, on
   the length of an option's value.
5. No menu asks the shopper for something that's already settled by the other menus.
6. Every compromise is in the report. That includes a varying attribute that a split leaves out of a
   part's menus and name, unless it's blank throughout that part.
7. The list and the values file are never overwritten, and a list that's refused changes no file.
8. Unless it's preferred, a serial number isn't a menu where better-ranked attributes tell the
   product's items apart.
9. A product's title, before any split's values are added, is its style or has only words from its
   items' titles. A number that stays in it keeps the minus sign that all those titles give it.
10. Items of a style with equal titles share a product, unless that title has lookalikes of its own
    or the variant limit splits them.
11. A split part's name gives only values that it has, and counts the rest correctly.
12. A menu's positions run from 1 with no gaps, one for each of its values.
13. A variant shows only its own cell's value, or what the values file says for it. Only
    `--max-length` may cut that, and it never cuts a number that the program added.

## Other rules
These are the rules that neither SPEC.md nor README.md gives.

### The list
- Its separator may be a comma, a semicolon, a tab or a bar, and the catalog uses the same one.
- Column names, styles and attribute values match whatever their case and the spaces around them. Any
  run of white space inside them, with tabs, line breaks or no-break spaces, matches a single space,
  but "LightBlue" isn't "Light Blue".
- Stock codes that differ in case, or in the spaces inside them, are different.
- Prices and quantities are copied as text, and aren't checked.
- Empty rows are skipped, even above the header.
- The whole list is refused if it has a blank or repeated stock code, a row of the wrong length, a
  repeated column name or one that the catalog adds on this run. So it is if it lacks a column that
  the command names. Options that contradict each other are a wrong command.

### Attributes
- Unless they're preferred, the title column and these details are never options: title, name,
  description, notes, id, barcode, upc, ean, gtin, isbn, mpn, image, image url, url, cost, msrp, sale
  price, compare at price, and any nameless column. A `_` or a `-` may take the place of a space.
- A nameless column goes by its number, as in "column 9", in the report and in a menu. `--prefer ""`
  picks the first such column.
- Attributes rank in five tiers: preferred ones; then the familiar color, size, material, flavor,
  scent, finish, pattern, fit, length and width; then the rest in the file's order; then weights; and
  last, serial numbers.
- A weight's name has the word "weight" or "grams", as in "Net weight(g)".
- A column is a serial number if at least nine in ten of its different values, over the whole list,
  are on just one item. Blanks aren't values, and a preferred column, a familiar one or a weight is
  never a serial number.
- An attribute is dropped if it follows from one other of as good a tier. Then, from the lowest rank
  up, so is each that follows from the rest together. That's so even if it follows only by chance, as
  the color does in a style with just Red S, Red M and Blue L.

### Menus
- While there are too many options, the two shortest menus are combined. With `--no-gaps`, two menus
  that have gaps between them go first.
- Menus keep the file's order. So do their values and a product's rows, unless they're sorted.
- Unless the values file has it, a menu spells a value as its product's first item in the list does.
  The report gives each spelling that a menu shows otherwise.
- A blank value is shown as "Not specified", but it's still different from a value that reads so.
- A value or an option's name that would look like another gets a number, as in "Not specified (2)".
  The number is the first that doesn't make it another item's real value.

### Lookalikes
- Titles never part a style that has no lookalikes. In a style that has some, items with equal titles
  form a set. If some of those are lookalikes, the second of each form another set, the third of each
  another, and so on. In the order of their first items, each set goes whole into the first product
  that has no lookalike of any of its items, or else starts a new one.
- Titles are equal if the same words remain, in order, once the style's varying values are out of
  them. Case and the marks around a word don't count, so "Mug(Cat)" equals "MUG - Cat". "Cat-Mug" is
  one word, and a blank title has none.
- Separating lookalikes isn't a split, so it gives no "Hid" lines.

### Splits and handles
- A style with too many items is split by the option that promises the fewest products, with as many
  of its values in each part as fit. In a tie, one that needs no second split goes first, and then the
  better-ranked. Each part gets its own options.
- A part adds its values, as they're shown, to the style's title. That title is found before the
  split, but a part whose items have no titles goes by the style. A part with more than three values
  is named by its first two and a count of the rest, as in "Jean (30, 40 and 2 more)". So it is in the
  handle and the report.
- A part gets a "Hid" line for each attribute that varied before any split but has one value
  throughout the part, unless that value is blank or the part was split by that attribute. The line
  spells the value as a menu would, but never cuts it. Those lines come first under their product, in
  the columns' order.
- A handle is the style and any part's values, in lower case with hyphens, and a number if it's taken.
  That number never makes it another style's own handle.

### Finding values in titles
- Each attribute whose own cells vary among the items is tried, in the file's order, whether it's kept
  or dropped. If every title has its own item's cell as whole words, whatever their case and the
  punctuation around them, the last such place is taken out of each. Blank titles and cells are left
  out of that test.
- The values file plays no part in that. So "Tee Light Grey" and "Tee Light Gray" give "Tee", and are
  one design, even if both colors are shown alike. Nor is a carried column or a detail looked for.
- The separators are `, ; : - / | – — · •`. A bracket or a separator parts two words with no space, as
  in "Blue/S" and "Shampoo(250 ml)". Other marks join words, so "Men's" and "1.5" stay whole, and Red
  isn't found in "Tee_Red" or "Tee.Red".
- A hyphen, or a separator between digits, usually joins words too. But if an attribute's values
  aren't all found that way, they're looked for with hyphens parting words, as in "Tee-Red". Next
  they're looked for with slashes parting digits, as in "Jean 30/32", and only then with both.
- Even then, a hyphen never parts digits, and the first word of "2-Pack" or "Red-Tee" isn't a value by
  itself. A slash never parts digits if just one touches it on each side, as in "1/2" or "8.5/9".
- A dash is a minus if a number such as "5", ".50" or "$5" follows it, and it starts the title or
  follows a space, a separator, a bracket or an opening quote. So "Mark-5" has none, but "[Red]-5°C
  Bag" gives "-5°C Bag". A minus is never a separator.
- A value of 2 is only found in "-2", or the other way round, if the title has it nowhere else.
- A lone mark goes with a value that has it, as in "25 €".

### What a title keeps
- Titles that are all the same keep their values, and blank ones don't count. So "Tee Red" also names
  a product whose other item is blue and has no title.
- Otherwise the title is the words that all of them share once the values are out, as the first one
  spells them. Case and the marks around a word don't count. Brackets and separators part these words
  too, so "Tee/Red" and "Tee(Navy)" share "Tee", but hyphens and marks between digits join them.
- If no word is shared, as when an item's title is nothing but its values, the title is the style.
- A mark that all the titles share stays, as in "Card 50 €", unless it's part of a value or a word that
  went. A repeated mark counts as one, so "++" isn't a lone +, and "★★" isn't shared with "★★★".
- Even if it's shared, a separator or a lone `&`, `+`, `*` or `~` goes if it's beside what went. It
  isn't beside it if a separator comes between it and the value after it, so "Bracelet O-, Red" and
  "Case S24 +/Red" keep their signs.
- Where words went from the middle of a title, one separator, `&` or `+` stays, as in "Tee - Cotton".
- A lone mark or a separator that isn't shared goes from the title's ends. Between two words that
  stay, a lone one stays if each other title has some lone mark. So "Salt & Pepper" and "Salt + Pepper"
  give the first.
- Brackets and paired double quotes go if they lost their first or last word, so "Tee (Red, S)" and
  "Tee (Red, M)" give "Tee Red". The stop in "Tee (Red)." goes with the bracket.

### Sorting
- Whether values are all sizes or all numbers is judged over the whole style, leaving out blanks and
  those in the values file. So all of a style's products agree on the order.
- A unit's case, and a gap before it, don't count, so "250ml" precedes "1000 ML".
- Numbers are compared exactly, however long they are. "8", "08" and "8.0" tie, as "S" and "Small" do,
  but they're still different values. ".5" and "+5" aren't numbers, and "1,5" is 1 followed by ",5".
- A combined menu goes by its first attribute, and then by its next.
- A split fills and names its parts in order. So sorting can change how many there are, and which
  option a style is split by.
- Styles, and the products that lookalikes make, keep their order. Spellings, titles and the numbers
  on clashing values still go by the list's order.

### The values file
- Its separator needn't be the list's. Its columns may be in any order, and others are ignored. A row
  may be repeated.
- It's a wrong command if the file can't be read, is malformed, would be overwritten, has a blank
  `column` or `value`, shows one value as two, or shows a shown value as another. Those faults are
  reported ahead of anything that refuses the list.
- The list is refused if the file names a column that the list lacks, or that can't be an option. A
  column can't be one if it's the stock code, style, price or quantity, is carried, or is a detail or
  the title and isn't preferred. A nameless column can't be named.

### Cutting values
- A value that fits is never changed. So at 15, "Organic Cotton Jersey" becomes "Organic Cot (2)" if
  its menu also has "Organic Cotton", whichever comes first.
- Of the values that are cut alike, whatever their case and spacing, the first in the list keeps the
  plain cut, even if the menus are sorted. The rest are cut to leave room for a number, which never
  makes them another of the menu's values, whole or cut. Those numbers count up from 2, in one run for
  all of a menu's values that have the same first N - 10 characters.
- A value that already had a number added is cut before that number, so "Not specified (2)" becomes
  "Not specifi (2)". It gives way to any value without one that's cut alike, whichever comes first, and
  then gets the next number of its run in place of its own. A number that's in the item's own cell is
  cut like any other text.
- A value that's cut and numbered is one compromise, and its "Shortened" line has the number. Those
  lines come last under their product, menu by menu, in the list's order.

### Saving
- An earlier catalog and report in the folder are replaced. A run that's cut short may leave a whole
  catalog with no report, but never with another run's.

# variants

Regroups a flat product list into parent products with option menus. It groups items by style, finds
the attributes that tell them apart, and drops those that follow from others. Where a product still
doesn't fit the storefront, it combines options or splits the product, and reports that it did.

    stet build
    tmp/main example/items.csv --out tmp/new

That writes `catalog.csv` and `report.txt` in tmp/new. The report is:

    4 items in 2 styles became 2 products, with 2 compromises.
    A product may have 3 options and 100 variants.
    Copied, but never an option: title, Barcode.

    Style TEE
      Product tee: 3 variants by Color (2), Size (2)
        Dropped Hex, which follows from Color.
        Listed only 3 of the menus' 4 combinations, since the rest aren't in the list.

**The list** is a UTF-8 CSV file with the columns `sku`, `style`, `price` and `quantity`, and perhaps
`title` or `name`. Every other column is an attribute, apart from details such as a barcode
(NOTES.md lists them).

**A serial number,** such as a supplier's code, ranks last, so it isn't a menu where better attributes
tell the items apart. A column counts as one if at least nine in ten of its different values, over
the whole list, are on just one item. Blanks aren't values, and preferred columns, weights and
familiar ones such as Color keep their ranks. A column of codes that repeat more than this needs
`--carry`.

**A weight** ranks below ordinary attributes and above serial numbers, so dumbbells are sold by weight
and jeans by waist and inseam. This is a guess. A real option whose values hardly repeat counts as a
serial number, so it can lose to a shipping weight. `--prefer` on that option mends it.

**A product's title** is its items' title, if they all have the same one. Otherwise each attribute that
varies among them is tried, in the file's order, whether it's kept or dropped. If every title has its
own item's value as whole words, whatever their case and the punctuation around them, the last such
place is taken out of each. Blank titles and values are left out of that test. The title is then the
words that they all share, or else the style. So "Shampoo 250 ml" and "Shampoo 500 ml" give "Shampoo".
A title that spells a value differently from its column may keep a piece of it, as those would if
their sizes were "250ml" and "500ml". Brackets and separators part shared words as they do values, so
"Tee/Red" and "Tee(Navy)" share "Tee", but hyphens and marks between digits still join them.

A slash between digits parts them if an attribute's values aren't all found otherwise, so a waist is
found in "Jean 30/32". It never does with just one digit on each side, as in "1/2". This is a guess:
"5/16" can be parted, if an attribute such as a pack's size is 5 or 16.

A mark that all the titles share stays, as in "-5°C Bag" and "Card 50 €", unless it's part of a value or
word that went. Brackets and paired double quotes go if they lost their first or last word. A separator
(`, ; : - / | – — · •`), or a lone `&`, `+`, `*` or `~`, goes if it's beside what went, but a minus that
starts a number is never a separator. This is a guess too: "Bracelet O- Red" loses its minus, since
it looks like "Tee- Red". And a mark that's not in that list stays, so "Tee > Red" gives "Tee >".

**Lookalikes,** which no attribute tells apart, go in separate products, and their titles decide which
items go with them. So red and blue cat and dog mugs of one style become a Cat Mug and a Dog Mug.
Titles are compared with the style's values taken out as above. So if one title calls its Blue item
"Navy", the colors stay in them all, and the designs can still be mixed.

**A split can hide an attribute.** If red scarves are wool and blue ones silk, a split by color leaves
Material out of every menu and title. So the report says `Hid Material, which is always "Wool" here.`
It does that for each attribute that varied before any split but has one value throughout a part,
unless that value is blank or the part was split by that attribute.

**The catalog** has a row for each variant: `product_handle`, `product_title`, `option1_name`,
`option1_value` and so on up to option 3, and then all of the item's own columns.

**With `--sort`,** each attribute's values are put in order, once for each style. Those in the values
file come first, and a blank comes last. The rest go between:
- by size, if all are letter sizes, in any case: XXS, XS, S or Small, M or Medium, L or Large, XL, XXL
  or 2XL, XXXL or 3XL, 4XL, 5XL;
- or else by number, if all are a number followed by the same text, or all are bare numbers. Case and
  a gap after the number don't count, so "250ml" precedes "1000 ML".

That's all that it knows. **Other values, and ties, stay as they first appear in the style.** So do
"500 ml" and "1 l", and all of a style's sizes if one of them is "Tall". A values file can order those.

A combined menu goes by its first attribute, then its next. A split fills and names its parts in this
order, and a product's rows go by its first menu, then its second, then its third. Rows can't show the
order when the first color lacks a size, so `option1_position`, `option2_position` and
`option3_position` follow `option3_value`. Each is the value's place in that product's menu, from 1,
or blank with no menu.

**A values file** is CSV, read like the list:

    column,value,shown
    Size,Sm,S
    Size,Small,S
    Color,Blue,

This shows Sm and Small as S, and puts S and Blue first in their menus. A blank `shown` means the value
itself, and each shown value's first row gives its place and spelling. Sm, Small and S are now one
value, so items that differ only in those are lookalikes. The report gives each spelling that a menu
shows otherwise. Titles are still searched for each item's own cell, and its cells are copied unchanged.

**With `--max-length N`,** a menu's value that has more than N characters (Unicode code points) is cut
to its first N, less any white space then left at its end, and the report lists it. This happens last,
to the value as the menu would otherwise show it, so grouping, splitting and sorting go by whole
values. Titles, handles, option names and the items' own cells aren't cut.

If a cut value would look like another in its menu, it's cut further and gets a number. So at 15,
"Midnight Heather Blue" and "Midnight Heather Green" become "Midnight Heathe" and "Midnight He (2)".
That keeps the import valid, but tells a shopper little. A values file can give them shorter names.

A number that the program added is never cut. The text before it is, so a blank that's shown as "Not
specified (2)" becomes "Not specifi (2)". If that looks like another value, it gets a different number.

| Option | What it does |
|-|-|
| `--max-options N` | Allows a product N options, from 1 to 3. The default is 3. |
| `--max-variants N` | Allows a product N variants. The default is 100. |
| `--max-length N` | Cuts option values to N characters, where N is at least 15. By default, none is cut. |
| `--no-gaps` | Combines options until every combination of the menus was sold. Use it if the storefront offers them all, and not just the listed variants. |
| `--sort` | Puts menus, rows and split parts in order, and adds the position columns. |
| `--values FILE` | Shows and orders values as this file says. It implies `--sort`. |
| `--prefer COLUMN` | Picks this column as an option ahead of others. It can be repeated. |
| `--carry COLUMN` | Copies this column, but never makes it an option. It can be repeated. |
| `--sku-column NAME` | Names the column of stock codes. There are also `--style-column`, `--price-column`, `--quantity-column` and `--title-column`. |

It exits with 1 if the list is refused, 2 for a wrong command or a list that can't be read, and 3 if
the results couldn't be saved. If it saved them but couldn't print its summary, it exits with 101, or
with 141 for a closed pipe.

It also exits with 2 if the values file can't be read, is malformed, would be overwritten, has a blank
`column` or `value`, shows one value as two, or shows a shown value as another. Otherwise, if that file
names a column that the list lacks, or that can't be an option, the list is refused.

## How far it's checked
**Proved** of every catalog that's saved, for the list, values file and options that you gave:
- It's CSV with a header and one row for each item, with all of that item's cells unchanged. It has no
  other rows, and no stock code twice, even with other spaces around it.
- No product has more options or variants than your limits, and no two products share a handle.
- With `--max-length N`, no option value has more than N characters, counting any number added to it.
- No two variants of a product have the same option values, and no menu has two values that differ
  only in case or spacing.
- Each option is named after its columns, none of which is carried or is the stock code, style, price
  or quantity.
- A variant shows its own item's cells in those columns, or what the values file says for them if it
  has them. Case and spacing may differ, and a blank is "Not specified".
- Beyond that, a value can only get a number, as in "(2)", or be cut by `--max-length`. A cut keeps as
  much of the value's start as there's room for, and never leaves just a piece of an added number. An
  option's name can get a number too.
- If it's sorted, a menu's positions run from 1 with no gaps, one for each of its values. That they're
  in the right order is only tested.
- Every value in a menu is some variant's. With `--no-gaps`, so is every combination of the menus.
- No menu is settled by the others: two of the product's variants differ in that menu alone.

**Proved** of your files:
- It saves nothing but the catalog and the report, and removes nothing but an earlier report. It
  exits with 0 only if it saved both or was asked for help. The two files' names are only tested.
- It changes no file until the list is accepted, and never replaces or removes a file without first
  finding that it isn't the list or the values file.

**Proved of one step,** and only tested of the finished catalog:
- A style with too many items always has an attribute to split it by.
- Separating lookalikes leaves a style whole if it has none.
- It also keeps items together if their titles were found to be equal, unless that title has lookalikes
  of its own. Finding them is only tested, and so is which product they join.
- Numbering a clashing value, before any is cut, never makes it another of that menu's real values.
- Cutting leaves a value as it is if it fits. But a number that it got before then counts toward its
  length, and can make it too long. It then still ends in a whole number.

**Where the proofs stop**
- They don't say that a good list is accepted, or that a run ends without a crash. Indexes and sums are
  checked as it runs, and a failure there would stop it before it saved anything.
- They don't say that a cut value still means the same. At 15, "Pack of bolts 500" is shown as "Pack of
  bolts 5". Each menu is cut by itself, so two parts of a split style can show different values alike.
  Read the report's "Shortened" lines.
- Which texts differ only in case or spacing is only tested. Turkish capitals aren't matched, so
  "KIRMIZI" and "Kırmızı" count as two values.
- They trust Stet's libraries for the command line, for what counts as CSV, case and white space, and
  for whether two paths are one file.
- They don't cover another program moving the list or the values file during a run. And if catalog.csv
  is a link to some other file in its folder, that file is the one that's replaced.

**Only tested,** on examples and on generated lists with titles, `--prefer`, `--carry`, `--sort`,
`--values` and `--max-length`:
- that good lists are accepted, with any separator and empty rows, that a product's items are of one
  style, and that a style is split only when it has to be;
- which columns are details, weights or serial numbers, and which attributes are dropped or split by;
- that a number is added to a value only when it clashes, and which spelling is shown;
- which of the values that are cut alike keeps the plain cut, and that cutting changes nothing else;
- the order of values, rows and split parts;
- the titles, with their signs, the names of split parts, and the report, with what a split hides.

**Only tested,** on examples: refusing a list for anything but a repeated stock code or a row's
length; refusing a values file; which menus are combined; the names of options that clash or have a
nameless column; the handles' words and numbers; which number a cut value gets; and saving, with
failures and with two runs at once.

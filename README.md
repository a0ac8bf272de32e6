# variants

Regroups a flat product list into parent products with option menus. It groups items by style, finds
the attributes that tell them apart, and drops those that follow from others. Where a product still
doesn't fit the storefront, it combines options or splits the product, and reports that it did.

    stet build
    tmp/main example/items.csv --out tmp/new

That writes `catalog.csv` and `report.txt` in tmp/new. The report is:

    4 items in 2 styles became 2 products, with 2 compromises.
    A product may have 3 options and 100 variants.
    Copied, but never an option: title, Barcode.

    Style TEE
      Product tee: 3 variants by Color (2), Size (2)
        Dropped Hex, which follows from Color.
        Listed only 3 of the menus' 4 combinations, since the rest aren't in the list.

**The list** is a UTF-8 CSV file with the columns `sku`, `style`, `price` and `quantity`, and perhaps
`title` or `name`. Every other column is an attribute, apart from details such as a barcode
(NOTES.md lists them).

**A serial number,** such as a supplier's code, ranks last, so it isn't a menu where better attributes
tell the items apart. A column counts as one if at least nine in ten of its different values, over
the whole list, are on just one item. Blanks aren't values, and preferred columns and familiar ones
such as Color keep their ranks. A column of codes that repeat more than this needs `--carry`.

**A product's title** is its items' title, if they all have the same one. Otherwise each attribute that
varies among them is tried, in the file's order, whether it's kept or dropped. If every title has its
own item's value as whole words, whatever their case and the punctuation around them, the last such
place is taken out of each. Blank titles and values are left out of that test. The title is then the
words that they all share, or else the style. So "Shampoo 250 ml" and "Shampoo 500 ml" give "Shampoo".
A title that spells a value differently from its column may keep a piece of it, as those would if
their sizes were "250ml" and "500ml".

**The catalog** has a row for each variant: `product_handle`, `product_title`, `option1_name`,
`option1_value` and so on up to option 3, and then all of the item's own columns.

| Option | What it does |
|-|-|
| `--max-options N` | Allows a product N options, from 1 to 3. The default is 3. |
| `--max-variants N` | Allows a product N variants. The default is 100. |
| `--no-gaps` | Combines options until every combination of the menus was sold. Use it if the storefront offers them all, and not just the listed variants. |
| `--prefer COLUMN` | Picks this column as an option ahead of others. It can be repeated. |
| `--carry COLUMN` | Copies this column, but never makes it an option. It can be repeated. |
| `--sku-column NAME` | Names the column of stock codes. There are also `--style-column`, `--price-column`, `--quantity-column` and `--title-column`. |

It exits with 1 if the list is refused, 2 for a wrong command or a list that can't be read, and 3 if
the results couldn't be saved.

## How far it's checked
**Proved,** for every run that finishes:
- A list that has a stock code twice is refused.
- Each item that was read becomes exactly one variant, with all its cells unchanged, and there are no
  other variants.
- No product has more options or variants than the limits, and no two products share a handle.
- The row that's made for a variant has its product's handle, its option values and the item's cells.

**Checked on every run,** by a check that's proved right: no two variants of a product have the same
option values. If two did, the program would stop before it saved anything.

**Only tested:** reading and writing the CSV text, and passing on the command's options; that each
option value describes its item; that `--no-gaps` leaves no gaps; which columns are serial
numbers; which attributes are dropped, combined or split by; the titles; the report; and saving, with
failures and with two runs at once.

# variants

A shop often lists every size and color as a separate item, while its storefront wants one product
with menus to choose from. This command turns the flat list into such a catalog. It works out which
columns the shopper has to choose by, fits each product within the storefront's limits, and writes a
report of each compromise that it made. Stock codes, prices and quantities are never changed.

## An example
The list in example/items.csv has three tees and a cap:

    sku,style,title,Color,Size,Hex,Barcode,price,quantity
    T-RS,TEE,Classic Tee - Red S,Red,S,#c00,5000001,19.50,12
    T-RM,TEE,Classic Tee - Red M,Red,M,#c00,5000002,19.50,7
    T-BS,TEE,Classic Tee - Blue S,Blue,S,#00c,5000003,21.00,0
    C-1,CAP,Wool Cap,Gray,,#999,5000004,14.00,30

Build the program and run it, from the top of this project:

    stet build
    tmp/main example/items.csv --out tmp/new

It prints a summary, and saves two files. The catalog, tmp/new/catalog.csv, has a row for each item.
Rows with the same handle are the *variants* of one product, and each of its *options* is a menu.

    product_handle,product_title,option1_name,option1_value,option2_name,option2_value,option3_name,option3_value,sku,style,title,Color,Size,Hex,Barcode,price,quantity
    tee,Classic Tee,Color,Red,Size,S,,,T-RS,TEE,Classic Tee - Red S,Red,S,#c00,5000001,19.50,12
    tee,Classic Tee,Color,Red,Size,M,,,T-RM,TEE,Classic Tee - Red M,Red,M,#c00,5000002,19.50,7
    tee,Classic Tee,Color,Blue,Size,S,,,T-BS,TEE,Classic Tee - Blue S,Blue,S,#00c,5000003,21.00,0
    cap,Wool Cap,,,,,,,C-1,CAP,Wool Cap,Gray,,#999,5000004,14.00,30

The report, tmp/new/report.txt, is worth reading before you import the catalog:

    4 items in 2 styles became 2 products, with 2 compromises.
    A product may have 3 options and 100 variants.
    Copied, but never an option: title, Barcode.

    Style TEE
      Product tee: 3 variants by Color (2), Size (2)
        Dropped Hex, which follows from Color.
        Listed only 3 of the menus' 4 combinations, since the rest aren't in the list.

## Running it on your own list
The list is a UTF-8 CSV file with the columns `sku`, `style`, `price` and `quantity`, and perhaps
`title` or `name`. Every other column is an *attribute*, which may become a menu, apart from details
such as a barcode.

| Option | What it does |
|-|-|
| `--out FOLDER` | Saves the catalog and the report in this folder. It's required. |
| `--max-options N` | Allows a product N options, from 1 to 3. The default is 3. |
| `--max-variants N` | Allows a product N variants. The default is 100. |
| `--max-length N` | Cuts option values to N characters, where N is at least 15. By default, none is cut. |
| `--no-gaps` | Combines options until every combination of the menus was sold. Use it if the storefront offers them all, and not just the listed variants. |
| `--sort` | Puts menus, rows and split parts in order, and adds the position columns. |
| `--values FILE` | Shows and orders values as this file says. It implies `--sort`. |
| `--prefer COLUMN` | Picks this column as an option ahead of others. It can be repeated. |
| `--carry COLUMN` | Copies this column, but never makes it an option. It can be repeated. |
| `--sku-column NAME` | Names the column of stock codes. There are also `--style-column`, `--price-column`, `--quantity-column` and `--title-column`. |

It exits with 1 if the list is refused, and with 3 if the results couldn't be saved. It exits with 2
for a wrong command, a bad values file or a list that can't be read. If it saved the results but
couldn't print its summary, it exits with 101, or with 141 for a closed pipe.

## How items become products
This is the outline. NOTES.md has the exact rules.

1. **Items are grouped by style.** An item with a blank style is a product by itself.
2. **Lookalikes are separated.** Those are items that no attribute tells apart, so they can't be
   variants of one product. Their titles decide which items go with them, so red and blue cat and dog
   mugs of one style become a Cat Mug and a Dog Mug.
3. **The title is what the items' titles share,** once their own values are taken out. So "Shampoo
   250 ml" and "Shampoo 500 ml" give "Shampoo".
4. **A style with too many items is split into parts,** such as "Scarf (Red)" and "Scarf (Blue)". That
   can hide an attribute. If the red scarves are all wool and the blue ones silk, Material is in no
   menu or title, so the report says `Hid Material, which is always "Wool" here.`
5. **An attribute that follows from others is dropped,** though its column is still copied. The rest
   become menus. Weights and serial numbers, such as a supplier's codes, are the last choice for a
   menu. So dumbbells are sold by weight, but jeans by waist and inseam.
6. **Menus are combined if there are too many,** as in "Fit / Closure" with the value "Slim / Zip".

### Sorting
With `--sort`, each attribute's values are put in order. Those in the values file come first, and a
blank comes last. The rest are sorted in one of two ways:
- They go by size if all are letter sizes, in any case: XXS, XS, S or Small, M or Medium, L or Large,
  XL, XXL or 2XL, XXXL or 3XL, 4XL and 5XL.
- They go by number if all are bare numbers, or all are a number followed by the same text.

Other values, and ties, stay as they first appear in the style.

A product's rows then go by its first menu, then its second, then its third. Rows can't show the order
when the first color lacks a size, so `option1_position`, `option2_position` and `option3_position`
follow `option3_value`. Each is the value's place in that product's menu, from 1, or is blank if
there's no such menu.

### Your own words and order
The file for `--values` is CSV, and is read like the list:

    column,value,shown
    Size,Sm,S
    Size,Small,S
    Size,Md,M
    Size,Lg,L
    Color,Blue,

This shows both Sm and Small as S, orders the sizes as S, M, L, and puts Blue first in its menu. A blank
`shown` means the value itself, and each shown value's first row gives its place and spelling. Sm,
Small and S are now one value, so items that differ only in those are lookalikes.

### Long values
With `--max-length N`, a menu's value that has more than N characters (Unicode code points) is cut to
its first N, less any white space then left at its end, and the report lists it. This happens last, so
grouping, splitting and sorting go by whole values. Titles, handles, option names and the items' own
cells aren't cut.

If a cut value would look like another in its menu, it's cut further and gets a number. So at 15,
"Midnight Heather Blue" and "Midnight Heather Green" become "Midnight Heathe" and "Midnight He (2)".

## Limits
**It takes the list at its word.**
- A repeated header, as in two exports that were joined, becomes a product.
- A style of "N/A" is a style like any other, so it joins strangers in one product. Leave it blank.
- Case is ignored even where it matters, so "1 mΩ" and "1 MΩ" are one value. But Turkish capitals
  aren't matched, so "KIRMIZI" and "Kırmızı" are two.

**It can pick the wrong menu.**
- "Cost per item" isn't known as a detail, so it can become a menu unless you `--carry` it.
- So can a supplier's code, if it's all that tells two items apart, or if its codes repeat too often
  for it to count as a serial number.
- A real option whose values hardly repeat counts as a serial number, so it can lose to a shipping
  weight. `--prefer` on that option mends it.

**It can mix designs when it separates lookalikes.**
- That can happen if their titles differ only in a mark, as "Lens -1.50" and "Lens +1.50" do, or "S24"
  and "S24+". It can also happen if they have Chinese or Japanese separators, such as "，" and "、".
- If one title calls its Blue item "Navy", the colors stay in all the titles, which can mix them too.

**It guesses at titles.**
- A title can keep scraps, so "Rug 2 x 3 ft" and "Rug 4 x 6 ft" give "Rug x ft". It can also keep a
  piece of a value that its column spells differently, such as the "ml" of "250 ml" for "250ml".
- A shared mark stays unless it's a known separator, so "Tee > Red" gives "Tee >". So it is with "**"
  and a full-width "｜".
- A dash between a bracket and a number is taken for a minus, so "Jean (Blue)-501" gives "Jean -501".
  But "Bracelet O- Red" loses its minus, since it looks like "Tee- Red".
- A fraction such as "5/16" can be parted, if an attribute such as a pack's size is 5 or 16.

**It knows only two ways to sort.**
- "500 ml" and "1 l" stay as they first appear, and so do all of a style's sizes if one is "Tall". A
  values file can order those.
- A values file should list all of the sizes or none, since those that it lists come first. Naming
  only Sm and Lg gives S, L, XS, M.

**A cut value can mislead,** so read the report's "Shortened" lines. A values file can give shorter
names.
- At 15, "Pack of bolts 500" is shown as "Pack of bolts 5", and "Midnight He (2)" tells a shopper little.
- Cutting a combined value can lose its last part, so "Heather Grey / XL" becomes "Heather Grey /".
- Each menu is cut by itself, so two parts of a split style can show different values alike.

**The results can surprise you.**
- Moving rows can swap two products' handles, such as mug and mug-2. That matters if the storefront
  updates products by their handles.
- A split doesn't always make the fewest products possible.
- If catalog.csv is a link to some other file in its folder, that file is the one that's replaced.

## What is proved, and what is only tested
What's proved holds for every input, and `stet prove` checks that. What's only tested holds for the
lists that `stet test --scripts` tries.

**These are proved of every catalog that's saved,** for the list, values file and options that you gave:
- It's CSV with a header and one row for each item, with all of that item's cells unchanged. It has no
  other rows, and no stock code twice, even with other spaces around it.
- No product has more options or variants than your limits, and no two products share a handle.
- With `--max-length N`, no option value has more than N characters, counting any number added to it.
- No two variants of a product have the same option values, and no menu has two values that differ
  only in case or spacing.
- Each option is named after its columns, none of which is carried or is the stock code, style, price
  or quantity.
- A variant shows its own item's cells in those columns, or what the values file says for them if it
  has them. Case and spacing may differ, and a blank is "Not specified".
- Beyond that, a value can only get a number, as in "(2)", or be cut by `--max-length`. A cut keeps as
  much of the value's start as there's room for, and never leaves just a piece of an added number. An
  option's name can get a number too.
- If it's sorted, a menu's positions run from 1 with no gaps, one for each of its values. That they're
  in the right order is only tested.
- Every value in a menu is some variant's. With `--no-gaps`, so is every combination of the menus.
- No menu is settled by the others: two of the product's variants differ in that menu alone.

**These are proved of your files:**
- The program saves nothing but the catalog and the report, and removes nothing but an earlier report.
  It exits with 0 only if it saved both or was asked for help. The two files' names are only tested.
- It changes no file until the list is accepted, and never replaces or removes a file without first
  finding that it isn't the list or the values file.

**These are proved of one step,** and only tested of the finished catalog:
- A style with too many items always has an attribute to split it by.
- Separating lookalikes leaves a style whole if it has none.
- It also keeps items together if their titles were found to be equal, unless that title has lookalikes
  of its own. Finding them is only tested, and so is which product they join.
- Numbering a clashing value, before any is cut, never makes it another of that menu's real values.
- Cutting leaves a value as it is if it fits. But a number that it got before then counts toward its
  length, and can make it too long. It then still ends in a whole number.

**The proofs leave some things out:**
- They don't say that a good list is accepted, or that a run ends without a crash. Indexes and sums are
  checked as it runs, and a failure there would stop it before it saved anything.
- They don't say that a cut value still means the same.
- Which texts differ only in case or spacing is only tested.
- They trust Stet's libraries for the command line, for what counts as CSV, case and white space, and
  for whether two paths are one file.
- They don't cover another program moving the list or the values file during a run, or a result
  that's a link to another file.

**These are only tested,** on examples and on generated lists with titles, `--prefer`, `--carry`,
`--sort`, `--values` and `--max-length`:
- that good lists are accepted, with any separator and empty rows, that a product's items are of one
  style, and that a style is split only when it has to be;
- which columns are details, weights or serial numbers, and which attributes are dropped or split by;
- that a number is added to a value only when it clashes, and which spelling is shown;
- which of the values that are cut alike keeps the plain cut, and that cutting changes nothing else;
- the order of values, rows and split parts;
- the titles, with their signs, the names of split parts, and the report, with what a split hides.

**These are only tested on examples:**
- refusing a values file, and refusing a list for anything but a repeated stock code or a row's length;
- which menus are combined, and the names of options that clash or have a nameless column;
- the handles' words and numbers, and which number a cut value gets;
- saving, with failures and with two runs at once.

## Finding your way in the code
Everything is in src/, and main.stet is the only module that uses files.

| To see how it | Read |
|-|-|
| reads the list and the values file | sheet, glossary |
| ranks attributes, and drops some | attributes, varying |
| takes each style through the steps above | catalog, then product |
| separates lookalikes | lookalikes, placement |
| finds a title | titles, then phrase and the folder of that name |
| splits a style | split |
| combines menus, and words them | menus, wording |
| numbers and cuts values | labels, names, lengths |
| sorts | order, scales, positions |
| writes the results | export, report |

A module's tests are beside it, as split.tests is beside split.stet, and sorting.tests and cutting.tests
try those options through the whole command. promises.tests and compromise_model.tests check the lists
that trials.tests generates. The tests share the helpers in samples.tests and runs.tests. The scripts in
test/ run the built program.

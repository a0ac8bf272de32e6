# Reviews

## 2027-01-06, at ff9336e
I found five bugs: three in titles, one in speed and one in matching case. None breaks SPEC.md's
promises about stock codes, combinations or limits.

**What I tried**
- About 90 small lists by hand: cutting with combined menus, splits and sorting; values files; odd
  titles; lookalikes; clashing handles; and bad CSV. Also the edges of `--max-length`.
- 2,500 random lists of awkward text, with each separator and random limits, against a separate check
  of the spec's promises, the length limit and the count of compromises. None failed or panicked.
- The list or the values file in the results' way, links, pipes, a catalog as the list, and eight runs
  at once. No input was overwritten.
- Large lists. A million items took 7 s with `--sort --max-length 15`.

### Bugs, worst first
Each list is one style, ST, with any stock codes, prices and quantities, and is run with no option but
`--out`. So the first is:

    sku,style,title,Size,price,quantity
    A1,ST,"(-5°C, S) Bag",S,9,1
    A2,ST,"(-5°C, M) Bag",M,9,1

**1. A title loses its minus sign,** and so names a different product, with nothing in the report.
README.md says that the title is the words that all share, and NOTES.md that it has the first title's
spelling. "Bag (-5°C, Red)" does keep its sign.

| Items' titles | Their values | Right | It gave |
|-|-|-|-|
| (-5°C, S) Bag; (-5°C, M) Bag | Size S, M | -5°C Bag | 5°C Bag |
| [-1.50 / Red] Glasses; [-1.50 / Blue] Glasses | Color Red, Blue | -1.50 Glasses | 1.50 Glasses |
| -.50 Lens Red; -.50 Lens Blue | Color Red, Blue | -.50 Lens | .50 Lens |

**2. A title loses a symbol that every item's title has,** with nothing in the report. By the same
rules it should stay, since it's no part of a value, and isn't a separator or a bracket.

| Items' titles | Their values | Right | It gave |
|-|-|-|-|
| Red Case for Galaxy S24 +; Blue Case for Galaxy S24 + | Color Red, Blue | Case for Galaxy S24 + | Case for Galaxy S24 |
| Red Gift Card 50 €; Blue Gift Card 50 € | Color Red, Blue | Gift Card 50 € | Gift Card 50 |
| Dark Chocolate 70 % 100 g; Dark Chocolate 70 % 200 g | Size 100 g, 200 g | Dark Chocolate 70 % | Dark Chocolate 70 |
| < 0.5% Lager 330 ml; < 0.5% Lager 500 ml | Size 330 ml, 500 ml | < 0.5% Lager | 0.5% Lager |
| Pan 10"/Red; Pan 10"/Blue | Color Red, Blue | Pan 10" | Pan 10 |

**3. A title loses a shared word that touches a bracket, a slash or a comma.** NOTES.md says that
titles share a word whatever the marks around it. With a space, "Tee (Red)" and "Tee (Blue)" do give
"Tee" for the first row's values.

| Items' titles | Their values | Right | It gave |
|-|-|-|-|
| Harbor Tee(Red); Harbor Tee(Blue) | Color RD, BL | Harbor Tee | Harbor |
| Shampoo(250 ml); Shampoo(500 ml) | Size 250ml, 500ml | Shampoo, or Shampoo ml as README.md allows | ml |
| Tee/Red; Tee/Navy | Color Red, Blue | Tee | ST |
| Tee,Cotton,Red; Tee, Cotton, Blue | Color Red, Blue | Tee,Cotton | ST |

**4. Splitting a style with hundreds of mostly blank columns takes minutes.** Such a list is rare, but
a parts shop might have a column for each model that a part fits. Take 6,000 items and 300 columns,
with each cell "Y" at random one time in 50, and otherwise blank. That's 1.9 MB, and should take
seconds. It took 165 s (148 s with another seed), against 5 s with `--max-variants 6000`.

**5. A menu shows a Turkish value twice.** Take the Color and Size pairs KIRMIZI S, Kırmızı M and
Kırmızı S. KIRMIZI is Kırmızı in capitals, so by rule 11 they're one color, and the two in S are
lookalikes. It gave one product with both spellings in its Color menu.

### For the owner to decide
These follow the written rules, or fall in a gap that they name, but could hurt.
- **A cut can read as another amount.** At 15, "Pack of bolts 500" is shown as "Pack of bolts 5", and
  "Light Blue / 100" as "Light Blue / 10". "Storage Box Set of 12" is "Storage Box (2)" if a set of 6
  comes first. "Heather Grey / XL" and "Heather Grey / XXL" lose their sizes altogether. The report
  lists each, like any harmless cut.
- **A cut value can mean different things in the parts of one style.** Split by size, "Midnight Heathe"
  was Blue in S but Green in M, where Green's row came first, even with `--sort`. And "Organic Cotton"
  was the real one in S, but Organic Cotton Jersey in M. Should a style's parts agree?
- **A cut can break an added number,** as in "Not specified (". That's NOTES.md's second question.
- **Designs that differ only in a mark are mixed, under one design's title.** The items "Lens -1.50
  Red", "Lens +1.50 Red", "Lens +1.50 Blue" and "Lens -1.50 Blue", with only a Color column, give a
  "Lens -1.50" whose Blue is the +1.50. So it is with S24+ and S24, or C++ and C#.
- **A value of "-" can mix designs too,** as "Navy" does in README.md. Red cat and dog mugs in the
  sizes "-" and L, listed cat, dog, dog, cat, with the L in their titles, gave two products that each
  had a cat and a dog.
- **A title can keep one item's color.** "Black Tee with Black Logo" and "Red Tee with Black Logo" give
  "Black Tee with Logo". One title among blanks gave "Tee Red (Red)" and "ST (Blue)" after a split.
- **A title can keep scraps.** "Rug 2 x 3 ft" and its like, with Width and Length, give "Rug x ft".
- **A header that's repeated becomes a product.** Two exports joined into one file gave a product called
  "style", with the stock code "sku" and the price "price", and no warning. Should that be refused?
- **A split can make far more products than it needs.** With 20 sizes for each of 300 models, and a
  yes-or-blank column for each model, it made 4,020 products where 60 would do, and took 93 s.
- **A result that's a link to another file in its folder replaces that file.** If catalog.csv is a link
  to report.txt, the run exits with 0 and leaves no catalog.

## 2027-01-06, at ca86fe9
A second review of the same code, which looked where the first didn't. I found five more bugs: two mix
designs, one leaves a compromise out of the report, and two are in titles. The five above still stand.

**What I tried**
- 4,000 random lists against a separate model of ranks, lookalikes, drops, splits, part names, combined
  menus and sorting, with `--prefer`, `--carry` and a values file. All agreed.
- About 130 small lists by hand: what a split hides, sizes and other scripts' punctuation in titles,
  cost columns, placeholders, invisible characters and reordered rows.
- Lists that are cut short, other line endings, row numbers in messages, 21 forms of `--out`, the
  results' permissions, and a save that fails partway. That left the earlier catalog whole.
- Eight large shapes, such as 200 filled columns, 40,000 designs in a style, 46,656 clashing handles
  and a values file of 300,000 rows. Each took under 6 s.

### Bugs, worst first
As above, each list is one style, ST, with no option but `--out`. The numbers go on from there.

**6. A size such as "30/32" in the titles mixes designs.**

    sku,style,title,Waist,Inseam,price,quantity
    A1,ST,Slim Jean 30/32,30,32,9,1
    A2,ST,Loose Jean 30/32,30,32,9,1
    A3,ST,Loose Jean 34/32,34,32,9,1
    A4,ST,Slim Jean 34/32,34,32,9,1

By rule 10, A1 goes with A4 and A2 with A3, as they do with "30 / 32". NOTES.md says that a separator
parts a value from the next word, and excepts only a hyphen between digits. It gave two products called
"Jean", A1 with A3 and A2 with A4, so choosing a waist changes the cut. Likewise "Phone 8/128 GB" and
"Phone 8/256 GB", with Storage 128 GB and 256 GB, gave "Phone GB" and not "Phone 8". A test keeps the
fraction in "Pipe 1/2 in" whole, which should stay so, though no written rule says it.

**7. A split drops an attribute without reporting it.** Take Color, Material and Size, with Red Wool
and Blue Silk in 60 sizes each. It gave "ST (Red)" and "ST (Blue)", each with only a Size menu, and
1 compromise. Material isn't in any menu, title or line of the report. By SPEC.md and rule 6, the report
should say "Dropped Material, which follows from Color", as it does with 2 sizes each. Titles don't
save it: with 2 sizes and `--max-variants 2`, "Wool Scarf Red S" and its like gave "Scarf (Red)".

**8. Chinese and Japanese separators aren't taken as separators,** so designs are mixed and titles
lost. Take the titles 猫杯，红色; 狗杯，红色; 狗杯，蓝色; 猫杯，蓝色, each with its last two characters as
its Color. These are README.md's cat and dog mugs, and should give 猫杯 and 狗杯, as they do with an
ASCII comma. It gave two products called "ST", each with a cat and a dog. So it did with ／, 、, ： and
・, though full-width brackets do part words.

**9. A title loses a minus that ends a word,** with nothing in the report. (Bug 1 is about one that
starts a word.) With Color Red and Blue, "Bracelet Type O- (Red)" and "Bracelet Type O- (Blue)" share
"Bracelet Type O-", but gave "Bracelet Type O". So did "Red Bracelet Type O-" and its Blue, where
nothing was taken from beside it. "O+" keeps its sign.

**10. A title keeps half a pair of quotes.** With Color Red and Blue, `Mug 'Red Cat'` and
`Mug 'Blue Cat'` gave `Mug Cat'`, and so it is with ‘ ’ and „ “. It should be `Mug Cat`, as with
double quotes, since the ticket of af210f5 asks for no stray punctuation left by what went.

### For the owner to decide
These follow the written rules, or no rule covers them, but they could hurt.
- **A split can sell a boot with no size.** Ten colors in ten sizes, and then "Boot Pink 36", gave a
  "Boot (Pink)" with no menu. Its size is in neither its title nor the report. Should a part be named
  by the values that it no longer has a menu for?
- **The shop's cost can become the menu.** Only a column called just "cost" is a detail. With two
  styles at the same costs, "Cost per item" replaced both Storage and Memory, so shoppers would pick
  from 100, 120, 130 and 150. The report lists ordinary drops. `--carry` prevents it.
- **Case can be what matters.** A "1 MΩ" resistor was shown as "1 mΩ", with a "Showed" line. With just
  those two, in different tolerances, Resistance was no menu at all and the report was silent.
- **A handle can lead to another product on the next run.** Moving one row swapped st and st-2 between
  Cat Mug and Dog Mug. And a split of TEE took tee-red, so the style TEE-RED got tee-red-2, unreported.
  That matters if the storefront updates products by their handles.
- **A supplier's code stops designs from being separated.** The cat and dog mugs with a Vendor SKU
  column became one "Mug", sold as V1 to V4, with Color dropped.
- **The order of columns can mix designs.** "Cat Tee Red-S" and its like are kept apart if Size comes
  before Color, but mixed if Color comes first.
- **A size can be taken for a unit.** "Dog Leash M, 2 m" and "Dog Leash L, 2 m" gave "Dog Leash M, 2".
  Lookalikes with such titles are mixed.
- **A placeholder for a style joins strangers.** A red mug and a blue umbrella with the style "N/A"
  became one product with a Color menu, and 0 compromises.
- **Sorting can spoil an order.** A values file with only `Size,Sm,S` gave S, XS, M, L. And "250 g",
  "500 g", "1.000 g", with a point for thousands, put the last first.
- **A zero-width space makes a second "Red"** in a menu, which looks just like the first.
- **A list that's cut short can be accepted.** One cut inside its last quantity gives the shorter
  number. One with only its header replaces the earlier catalog with an empty one, and exits with 0.
- **A private report doesn't stay private.** With both results at mode 600, the next run kept that for
  the catalog, but made the report 644.

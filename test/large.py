#!/usr/bin/env python3
# Runs the built program on a large list with several awkward shapes, and checks the spec's promises.
import collections
import csv
import itertools
import os
import subprocess

ATTRIBUTES = ["Color", "Size", "Fit", "Closure", "Hex"]


def styles():
    # Many ordinary styles, each with one attribute too many and one that follows from another.
    for number in range(2000):
        grid = itertools.product(range(3), range(4), range(2), range(2))
        yield f"small {number}", [(*values, f"hex {values[0]}") for values in grid]

    yield "huge", [(*values, "") for values in itertools.product(range(16), repeat=4)]
    yield "one long menu", [(0, size, 0, 0, "") for size in range(20000)]
    yield "lookalikes", [(0, 0, 0, 0, "")] * 20000


items = {}
with open("in.csv", "w", newline="") as file:
    writer = csv.writer(file)
    writer.writerow(["sku", "style", "price", "quantity"] + ATTRIBUTES + ["Code", "title"])
    for style, rows in styles():
        for values in rows:
            sku = f"{len(items):07}"
            items[sku] = [sku, style, f"{len(items) % 97}.50", str(len(items) % 13)]
            items[sku] += map(str, values)
            # A code would tell the lookalikes apart.
            code = "N/A" if style == "lookalikes" or len(items) % 500 == 0 else f"V{sku}"
            title = f"Harbor Shirt - {values[4]} / {values[0]}" if values[4] else "Harbor Shirt"
            items[sku] += [code, title]
            writer.writerow(items[sku])

    # Thousands of designs are lookalikes of each other, and only their titles say which go together.
    for color, numbers in [("Red", range(10000)), ("Blue", reversed(range(10000)))]:
        for number in numbers:
            sku = f"{len(items):07}"
            title = f"Mug {number} - {color}"
            items[sku] = [sku, "designs", "9.00", "1", color, "", "", "", "", "N/A", title]
            writer.writerow(items[sku])

# The values file renames every size, and puts the largest first.
SHOWN = {("Size", str(size)): f"No. {size}" for size in reversed(range(20000))}
with open("values.csv", "w", newline="") as file:
    writer = csv.writer(file)
    writer.writerow(["column", "value", "shown"])
    writer.writerows((*cell, shown) for cell, shown in SHOWN.items())


# Returns the rows of each product.
def check(flags, shown):
    command = [os.environ["PROGRAM"], "in.csv", "--out", "new", *flags]
    subprocess.run(command, check=True, timeout=120)

    left = dict(items)
    products = collections.defaultdict(list)
    with open("new/catalog.csv", newline="") as file:
        for row in itertools.islice(csv.reader(file), 1, None):
            own = row[11 if flags else 8:]
            assert left.pop(own[0]) == own, row
            assert row[1].split(" (")[0] == row[-1].split(" - ")[0], row
            assert "Code" not in "".join(row[2:8:2]), row
            cells = {name: shown.get((name, cell), cell) for name, cell in zip(ATTRIBUTES, own[4:])}
            for name, value in zip(row[2:8:2], row[3:8:2]):
                assert value == " / ".join(cells[part] for part in name.split(" / ") if part), row
            products[row[0]].append(row)

    assert not left, f"{len(left)} items were lost"
    for handle, rows in products.items():
        assert len({tuple(row[3:8:2]) for row in rows}) == len(rows) <= 100, handle
    return products.values()


def check_order(products, long_menu):
    for rows in products:
        positions = [[int(cell) for cell in row[8:11] if cell] for row in rows]
        assert positions == sorted(positions), rows
        for n in range(3):
            menu = {(int(row[8 + n]), row[3 + 2 * n]) for row in rows if row[2 + 2 * n]}
            values = {value for _, value in menu}
            assert sorted(position for position, _ in menu) == list(range(1, len(values) + 1)), rows

    sizes = [row[3] for rows in products for row in rows if row[12] == "one long menu"]
    assert sizes == long_menu


# One huge menu's values are cut alike in hundreds, and all of those compete for the same numbers.
def check_cutting():
    colors = [f"Midnight H {number:06}" for number in range(200000)]
    with open("long.csv", "w", newline="") as file:
        writer = csv.writer(file)
        writer.writerow(["sku", "style", "price", "quantity", "Color"])
        writer.writerows([sku, "Tee", "9.00", "1", color] for sku, color in enumerate(colors))

    limits = ["--max-variants", str(len(colors)), "--max-length", "15"]
    command = [os.environ["PROGRAM"], "long.csv", "--out", "new", *limits]
    subprocess.run(command, check=True, timeout=120)

    with open("new/catalog.csv", newline="") as file:
        rows = list(csv.reader(file))[1:]
    assert [row[-1] for row in rows] == colors
    assert len({row[3] for row in rows}) == len(rows) and all(len(row[3]) <= 15 for row in rows)
    with open("new/report.txt") as file:
        lines = [line.strip() for line in file if line.startswith("    ")]
    assert lines == [f'Shortened "{row[-1]}" to "{row[3]}".' for row in rows]


check_cutting()
check([], {})
check_order(check(["--sort"], {}), [str(size) for size in range(20000)])
check_order(check(["--values", "values.csv"], SHOWN), list(SHOWN.values()))

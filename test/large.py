#!/usr/bin/env python3
# Runs the built program on a large list with several awkward shapes, and checks the spec's promises.
import collections
import csv
import itertools
import os
import subprocess

ATTRIBUTES = ["Color", "Size", "Fit", "Closure", "Hex"]


def styles():
    # Many ordinary styles, each with one attribute too many and one that follows from another.
    for number in range(2000):
        grid = itertools.product(range(3), range(4), range(2), range(2))
        yield f"small {number}", [(*values, f"hex {values[0]}") for values in grid]

    yield "huge", [(*values, "") for values in itertools.product(range(16), repeat=4)]
    yield "one long menu", [(0, size, 0, 0, "") for size in range(20000)]
    yield "lookalikes", [(0, 0, 0, 0, "")] * 20000


items = {}
with open("in.csv", "w", newline="") as file:
    writer = csv.writer(file)
    writer.writerow(["sku", "style", "price", "quantity"] + ATTRIBUTES + ["Code", "title"])
    for style, rows in styles():
        for values in rows:
            sku = f"{len(items):07}"
            items[sku] = [sku, style, f"{len(items) % 97}.50", str(len(items) % 13)]
            items[sku] += map(str, values)
            # A code would tell the lookalikes apart.
            code = "N/A" if style == "lookalikes" or len(items) % 500 == 0 else f"V{sku}"
            title = f"Harbor Shirt - {values[4]} / {values[0]}" if values[4] else "Harbor Shirt"
            items[sku] += [code, title]
            writer.writerow(items[sku])

    # Thousands of designs are lookalikes of each other, and only their titles say which go together.
    for color, numbers in [("Red", range(10000)), ("Blue", reversed(range(10000)))]:
        for number in numbers:
            sku = f"{len(items):07}"
            title = f"Mug {number} - {color}"
            items[sku] = [sku, "designs", "9.00", "1", color, "", "", "", "", "N/A", title]
            writer.writerow(items[sku])

subprocess.run([os.environ["PROGRAM"], "in.csv", "--out", "new"], check=True, timeout=120)

products = collections.defaultdict(list)
with open("new/catalog.csv", newline="") as file:
    for row in itertools.islice(csv.reader(file), 1, None):
        assert items.pop(row[8]) == row[8:], row
        assert row[1].split(" (")[0] == row[-1].split(" - ")[0], row
        assert "Code" not in "".join(row[2:8:2]), row
        cells = dict(zip(ATTRIBUTES, row[12:]))
        for name, value in zip(row[2:8:2], row[3:8:2]):
            assert value == " / ".join(cells[part] for part in name.split(" / ") if part), row
        products[row[0]].append(tuple(row[3:8:2]))

assert not items, f"{len(items)} items were lost"
for handle, variants in products.items():
    assert len(set(variants)) == len(variants) <= 100, handle

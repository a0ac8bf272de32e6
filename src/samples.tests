// Helpers that make flat lists for the tests.
import ./sheet { Sheet }

// Makes a list of one style, Tee, with the stock codes T1, T2 and so on.
pub fn one_style(columns: Str, rows: [Text]) -> Sheet {
  var text = "sku,style,price,quantity,{columns}\n"
  for at, row in rows { text.add("T{at + 1},Tee,9.50,1,{row}\n") }
  sheet.read(text)
}

// Returns a row for each way to take one value from each list.
pub fn grid(lists: [List<Text>]) -> List<Text> {
  var rows = copy lists[0]
  for values in lists[1..] {
    rows = rows.flat_map(row => values.map(value => "{row},{value}"))
  }

  rows
}

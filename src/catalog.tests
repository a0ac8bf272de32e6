import ./samples

// Returns a line for each product.
fn products(rows: [Text], limits: Limits = Limits {}) -> List<Text> {
  sample = samples.read("sku,style,title,Color,Size,price,quantity\n{rows.join(",1,1\n")},1,1\n")
  sample.regroup(limits).products.map(each => {
    skus = each.variants.map(variant => sample.sku(variant.item)).join(" ")
    "{each.handle} | {each.title} | {each.options.map(option => option.name).join(" ")} | {skus}"
  })
}

test "items are grouped by style, wherever they are in the list" {
  expect products(["1,TEE,Tee S,Red,S", "2,Cap,,Red,", "3, tee,Tee M,Red,M", "4,Cap,,Blue,"])
    == ["tee | Tee | Size | 1 3", "cap | Cap | Color | 2 4"]
}

test "items with no style stay apart" {
  expect products(["A1,,,Red,S", "A2, ,Pin,Red,M"]) == ["a1 | A1 |  | A1", "a2 | Pin |  | A2"]
}

test "each part of a split style has its own title and options" {
  rows: List<Text> = ["1,T,Tee,Red,S", "2,T,Tee,Red,M", "3,T,Tee,Blue,S"]
  expect products(rows, Limits { max_variants: 2 })
    == ["t-red | Tee (Red) | Size | 1 2", "t-blue | Tee (Blue) |  | 3"]
}

test "lookalikes keep their own titles" {
  expect products(["1,Mug,Cat mug,Red,", "2,Mug,Dog mug,Red,"])
    == ["mug | Cat mug |  | 1", "mug-2 | Dog mug |  | 2"]
}

test "styles whose handles would be the same stay apart" {
  expect products(["1,A B,,,", "2,A-B,,,"]) == ["a-b | A B |  | 1", "a-b-2 | A-B |  | 2"]
}

test "a numbered handle isn't another style's own" {
  expect products(["1,Tee,,,", "2,Tee,,,", "3,Tee 2,,,"])
    == ["tee | Tee |  | 1", "tee-3 | Tee |  | 2", "tee-2 | Tee 2 |  | 3"]
}

test "a style's own handle only goes to a style that has it" {
  styles: List<Text> = ["Tee", "Tee!", "Tee 2", "Tee 3"]
  picked = List.filled_by(4, _ => styles[each(0..styles.size)])
  own = picked.map(style => style.lower_ascii().replace("!", "").replace(" ", "-"))
  for line in products(List.filled_by(4, at => "{at},{picked[at]},,,")) {
    handle: Text = line.cut(' ').0
    sku = line.cut_last(' ').1?.to_int() else panic("it ends with a stock code")
    expect handle == own[sku] or not own.has(handle)
  }
}

// These tests run the real main on a simulated machine.
import server/scenarios { CommandResult, check_concurrent, read_file, run_command, write_file }
import ./runs { values_header }

const tees = """
  sku,style,title,Color,Size,Hex,price,quantity
  001,TEE,Tee Red S,Red,S,f00,9.50,3
  =A1,CAP,"Cap, wool",Gray,,999,"1,200.00",-1
  002,TEE,Tee Red M,Red,M,f00,9.5,0
  003,TEE,Tee Blue S,Blue,S,00f,10,
  """

const added = "product_handle,product_title,option1_name,option1_value,option2_name,option2_value,option3_name,option3_value"

fn with_tool(scene: fn()) {
  scenarios.run(main, autostart: false, files: [("in", tees)], scene)
}

fn saved_files() -> (Text?, Text?) { (read_file("new/catalog.csv"), read_file("new/report.txt")) }

fn refusal(exit_code: u8, message: Str) -> CommandResult {
  CommandResult { exit_code, stderr: "variants: {message}\n" }
}

test "the catalog has a row for each item, with its cells unchanged" with scenarios {
  with_tool(() => {
    summary = "4 items in 2 styles became 2 products, with 2 compromises.\n"
    expect run_command("in --out new") == CommandResult { stdout: summary }
    expect read_file("new/report.txt") is some(saved) and saved.starts_with(summary)
    expect read_file("new/catalog.csv") == """
      {added},sku,style,title,Color,Size,Hex,price,quantity
      tee,Tee,Color,Red,Size,S,,,001,TEE,Tee Red S,Red,S,f00,9.50,3
      tee,Tee,Color,Red,Size,M,,,002,TEE,Tee Red M,Red,M,f00,9.5,0
      tee,Tee,Color,Blue,Size,S,,,003,TEE,Tee Blue S,Blue,S,00f,10,
      cap,"Cap, wool",,,,,,,=A1,CAP,"Cap, wool",Gray,,999,"1,200.00",-1

      """
  })
}

test "the options name the columns and set the limits" with scenarios {
  with_tool(() => {
    write_file(
      "de",
      "Nr;Art;Text;Preis;Menge;Ton;Code;Lager\n1;H;Hemd;9,50;3;Rot;r;a\n2;H;Hemd;8;1;Blau;b;b\n",
    )
    columns = "--sku-column nr --style-column art --price-column preis --quantity-column menge"
    wishes = "--title-column text --prefer code --carry lager --max-variants 1"
    expect run_command("de -o new {columns} {wishes}").exit_code == 0
    expect read_file("new/catalog.csv") == """
      {added.replace(",", ";")};Nr;Art;Text;Preis;Menge;Ton;Code;Lager
      h-r;Hemd (r);;;;;;;1;H;Hemd;9,50;3;Rot;r;a
      h-b;Hemd (b);;;;;;;2;H;Hemd;8;1;Blau;b;b

      """
  })
}

test "a list with semicolons keeps them and its prices, and items with no style stay apart"
    with scenarios {
  with_tool(() => {
    write_file(
      "de",
      """
        Nr;Modell;Text;Farbe;Preis;Menge
        001;H;Hemd Rot;Rot;9,50;3
        002;H;Hemd Blau;Blau;1.009,50;0
        003;;Tasse;Rot;4,00;7
        004;;Schirm;Blau;12,00;2
        """,
    )
    columns = "--sku-column Nr --style-column Modell --price-column Preis --quantity-column Menge"
    expect run_command("de --out new {columns} --title-column Text")
      == CommandResult { stdout: "4 items in 3 styles became 3 products, with 0 compromises.\n" }
    expect read_file("new/catalog.csv") == """
      {added.replace(",", ";")};Nr;Modell;Text;Farbe;Preis;Menge
      h;Hemd;Farbe;Rot;;;;;001;H;Hemd Rot;Rot;9,50;3
      h;Hemd;Farbe;Blau;;;;;002;H;Hemd Blau;Blau;1.009,50;0
      003;Tasse;;;;;;;003;;Tasse;Rot;4,00;7
      004;Schirm;;;;;;;004;;Schirm;Blau;12,00;2

      """
  })
}

test "--no-gaps combines the menus that would offer something unsold" with scenarios {
  with_tool(() => {
    expect run_command("in -o new --no-gaps").exit_code == 0
    expect read_file("new/catalog.csv") is some(saved)
      and saved.contains(",Color / Size,Blue / S,,")
  })
}

test "--sort adds the positions after the options" with scenarios {
  with_tool(() => {
    expect run_command("in -o new --sort").exit_code == 0
    expect read_file("new/catalog.csv") == """
      {added},option1_position,option2_position,option3_position,{tees.lines()[0]}
      tee,Tee,Color,Red,Size,S,,,1,1,,001,TEE,Tee Red S,Red,S,f00,9.50,3
      tee,Tee,Color,Red,Size,M,,,1,2,,002,TEE,Tee Red M,Red,M,f00,9.5,0
      tee,Tee,Color,Blue,Size,S,,,2,1,,003,TEE,Tee Blue S,Blue,S,00f,10,
      cap,"Cap, wool",,,,,,,,,,=A1,CAP,"Cap, wool",Gray,,999,"1,200.00",-1

      """
  })
}

test "a list may have a position column of its own, unless it's sorted" with scenarios {
  with_tool(() => {
    write_file("in", tees.replace("Hex", "Option2_Position"))
    expect run_command("in -o new").exit_code == 0
    expect run_command("in -o new --sort") == refusal(
      1,
      `in: the catalog adds its own "option2_position" column, so the list can't have one`,
    )
  })
}

test "a list that's refused changes no file" with scenarios {
  with_tool(() => {
    _ = run_command("in -o new")
    before = saved_files()
    write_file("twice", "sku,style,price,quantity\nA,T,1,1\nA,T,2,1\n")
    write_file("latin", [0xe9])
    expect run_command("twice -o new")
      == refusal(1, "twice: row 3 repeats the stock code \"A\" from row 2")
    expect run_command("latin -o new") == refusal(1, "latin: the file isn't UTF-8")
    expect run_command("in -o new --carry x") == refusal(1, "in: there's no column called \"x\"")
    expect run_command("new/catalog.csv -o other").stderr.contains("its own \"product_handle\"")
    expect saved_files() == before
  })
}

test "nothing is saved if a stock code is repeated with a space, even in another style"
    with scenarios {
  with_tool(() => {
    write_file(
      "in",
      """
        sku,style,Color,price,quantity
        T1,TEE,Red,19.00,4
        T2,TEE,Blue,19.00,4
        T1 ,CAP,Red,19.00,4
        """,
    )
    expect run_command("in --out new")
      == refusal(1, `in: row 4 repeats the stock code "T1" from row 2`)
    expect saved_files() == (none, none)
  })
}

test "the list is never overwritten" with scenarios {
  with_tool(() => {
    (name, folder) = each(("catalog.csv", "."), ("report.txt", "."), ("new/catalog.csv", "new"))
    write_file(name, tees)
    expect run_command("{name} -o {folder}")
      == refusal(2, "the results would overwrite the list, so choose another --out")
    expect read_file(name) == tees
  })
}

test "a bad values file is a wrong command whatever the list has, and changes no file"
    with scenarios {
  with_tool(() => {
    _ = run_command("in -o new")
    before = saved_files()
    write_file("latin", [0xe9])
    write_file("short", "{values_header}Hue,a,b\nSize,Sm\n")
    write_file("blank", "{values_header}price,1,2\nSize,,S\n")
    write_file("chain", "{values_header}Size,Sm,Small\nSize,Small,S\n")
    command = "{each("in", "latin")} -o new --values"
    expect run_command("{command} x") == refusal(2, `"x": no such file or folder`)
    expect run_command("{command} latin") == refusal(2, "latin: the file isn't UTF-8")
    expect run_command("{command} in") == refusal(2, `in: there's no column called "column"`)
    expect run_command("{command} short")
      == refusal(2, "short: row 3 has 2 cells, but the header has 3")
    expect run_command("{command} blank") == refusal(2, `blank: row 3 has a blank "value"`)
    expect run_command("{command} chain")
      == refusal(2, `chain: row 3 shows "Small" as "S", but row 2 shows "Sm" as "Small"`)
    expect saved_files() == before
  })
}

test "a values file that names anything but an attribute refuses the list" with scenarios {
  with_tool(() => {
    for name in ["Hue", "price", "Hex", "title"] {
      write_file(name, "{values_header}{name},19.00,15.00\n")
    }

    expect run_command("in -o new --values Hue")
      == refusal(1, `in: there's no column called "Hue", which row 2 of the values file names`)
    for name in ["price", "Hex", "title"] {
      expect run_command("in -o new --carry Hex --values {name}")
        == refusal(1, "in: \"{name}\" can't be an option, but row 2 of the values file names it")
    }

    expect saved_files() == (none, none)
    expect run_command("in -o new --prefer title --values title").exit_code == 0
  })
}

test "the values file is never overwritten, even if the list is at fault too" with scenarios {
  with_tool(() => {
    name = each("new/catalog.csv", "new/report.txt")
    values = "{values_header}{each("Size", "Hue")},Sm,S\n"
    _ = run_command("in -o new")
    write_file(name, values)
    before = saved_files()
    expect run_command("in -o new --values {name}")
      == refusal(2, "{name}: the results would overwrite this file, so choose another --out")
    expect read_file(name) == values and saved_files() == before
  })
}

test "a bad command exits with 2, and a failed save with 3" with scenarios {
  with_tool(() => {
    expect run_command("x -o new") == refusal(2, "\"x\": no such file or folder")
    for arguments in [
      "",
      "-o new --max-options 4",
      "-o new --max-options 0",
      "-o new --max-variants 0",
    ] {
      expect run_command("in {arguments}").exit_code == 2
    }

    expect run_command("in -o in").exit_code == 3
  })
}

test "--max-length takes only a whole number from 15 up" with scenarios {
  with_tool(() => {
    for length in ["14", "0", "-15", "15.0", "long", `""`, ""] {
      outcome = run_command("in -o new --max-length {length}")
      expect (length, outcome.exit_code, outcome.stdout) == (length, 2, "")
      expect outcome.stderr.contains("max-length")
    }

    expect saved_files() == (none, none)
    expect run_command("in -o new --max-length {Int.max_value()}").exit_code == 0
  })
}

test "options that contradict each other don't blame the list" with scenarios {
  with_tool(() => {
    expect run_command("in -o new --prefer Hex --carry hex")
      == refusal(2, "\"Hex\" can't be both preferred and carried")
  })
}

test "giving a column two roles works, or else is a wrong command" with scenarios {
  required: List<Text> = ["--sku-column", "--style-column", "--price-column", "--quantity-column"]
  roles = required + ["--title-column", "--prefer", "--carry"]
  first = each(0..roles.size)
  with_tool(() => {
    for second in roles[..first] {
      pair: List<Text> = [roles[first], second]
      is_wrong = pair.all(role => required.has(role))
        or (pair.has("--prefer") and not pair.has("--title-column"))
      code = run_command("in -o new {pair[0]} title {pair[1]} title").exit_code
      expect (pair, code) == (pair, if is_wrong { 2 } else { 0 })
    }
  })
}

test "two runs at once act as if one ran after the other" with scenarios {
  with_tool(() => check_concurrent("in -o new", "in -o new --max-variants 1"))
}

test "whatever fails, the catalog is whole and a report belongs to it" with scenarios {
  with_tool(() => {
    _ = run_command("in -o new --max-variants 1")
    later = saved_files()
    _ = run_command("in -o new")
    earlier = saved_files()

    result = simulate(() => run_command("in -o new --max-variants 1"))
    now = saved_files()
    if result.exit_code == 0 { expect now == later }
    expect now == earlier or now == (earlier.0, none) or now == (later.0, none) or now == later
  })
}

// Which names are accepted and refused, in every file.
import csv
import random
import server/scenarios { CommandResult, run_command, write_file }
import ../helpers/csv_files { layers_header, policies_header, sites_header }
import ../main { add_row, change, expect_refusal, files, text_of, with_files, with_inputs }
import ../model { World }
import ./samples { Inputs, one_pier, port_and_farm, wood_curve }

test "a stray space doesn't make a second storm" with scenarios {
  with_inputs(one_pier, () => {
    expect run_command("{files} --years 1 --ledger").stdout.contains(",Cleo,800,100,200,500,")
    change("storms", "Cleo,1,200,25.1", "Cleo ,1,200,25.1")
    expect_refusal("storms: line 3: storm can't begin or end with a space")
  })
}

test "a stray space doesn't hide a site that's listed twice" with scenarios {
  with_inputs(one_pier, () => {
    add_row("sites", "\" Pier\",Acme,25,-80,1000,wood")
    expect_refusal("sites: line 3: site can't begin or end with a space")
  })
}

test "the name of an account, a curve or a layer can't have a space at an end" with scenarios {
  with_inputs(one_pier, () => {
    change("layers", "First", "\u{200b}First")
    expect_refusal("layers: line 2: layer can't begin or end with a space")

    for file in ["sites", "policies"] { change(file, "Acme", "Acme\u{a0}") }
    expect_refusal("policies: line 2: account can't begin or end with a space")

    add_row("curves", "wood\t,150,90")
    expect_refusal("curves: line 4: curve can't begin or end with a space")
  })
}

const spaces = "\t\n\u{b}\u{c}\r \u{85}\u{a0}\u{1680}\u{2000}\u{2003}\u{200a}\u{200b}\u{200d}"
  + "\u{2028}\u{2029}\u{202f}\u{205f}\u{2060}\u{3000}\u{feff}"

test "a space at either end of any name in any file is refused" (seed: u32) with scenarios {
  var rng = random.new(seed)
  world = World.draw(edit rng)
  texts = world.files(edit rng)
  with_files(texts, () => {
    for (file, text) in texts {
      var cells = csv.rows(text, ',')
      if cells.size == 1 { continue }
      columns = List
        .filled_by(cells[0].size, column => column)
        .filter(column => cells[0][column] is "site" | "account" | "curve" | "layer" | "storm")
      (row, column) = (1 + rng.below(cells.size - 1), columns[rng.below(columns.size)])
      (name, space) = (cells[row][column], spaces.char_list()[rng.below(spaces.char_count())])
      spaced = if rng.below(2) == 0 { "{space}{name}" } else { "{name}{space}" }
      is_quoted = space is '\n' | '\r' or rng.below(2) == 0
      cells[row][column] = if is_quoted { "\"{spaced}\"" } else { spaced }
      write_file("./{file}", cells.map(line => line.join(",")).join(["\n", "\r\n"][rng.below(2)]))
      expect_refusal(
        "{file}: line {row + 1}: {cells[0][column]} can't begin or end with a space",
        world.years,
      )
      write_file("./{file}", text)
    }
  })
}

test "spaces inside names, around numbers and in other columns are accepted" with scenarios {
  inputs = Inputs {
    sites: """
      {sites_header}
      Old Pier,(All),25,-80, 1000,wood frame
      (others),Birch  Row,25,-80,500,wood frame

      """,
    curves: wood_curve.replace("wood", "wood frame"),
    policies: "{policies_header}\n(All),100,10000\nBirch  Row,0,10000\n",
    layers: "{layers_header}\n(all),200,500,800\n",
    storms: "note,year,day,latitude,longitude,wind_kmh,radius_km,storm\r\n"
      + " first ,1,200,25,-80,180,30,Cleo\r\n"
      + ",1,200,25.1,-80,170,30,Cleo\r\n"
      + " ,1,200,25,-80,150,30,cleo\r\n",
  }

  with_inputs(inputs, () => {
    expect run_command("{files} --years 1") == CommandResult {
      stdout: """
        Catalog: 2 storms in 1 year, 0 of them without a storm
        Portfolio: 2 sites in 2 accounts, worth 1,500

        Years ranked by the reinsurer's loss
        Rarity  Rank  Year  Damage  Owner  Insurer  Reinsurer  Tail average
        1 in 1     1     1   1,950    200      950        800           800

        1 in 1: accounts' losses in the worst year
        Account     Damage  Owner  Insurer  Reinsurer    Share
        (All)        1,300    200      598        502   62.75%
        Birch  Row     650      0      352        298   37.25%
        (all)        1,950    200      950        800  100.00%

        """,
    }
  })
}

test "an account can't be named (others) or (all)" with scenarios {
  with_inputs(one_pier, () => {
    name = each("(others)", "(all)")
    change("sites", "Acme", name)
    expect_refusal("sites: line 2: account can't be named {name}")

    add_row("policies", "{name},0,500")
    expect_refusal("policies: line 3: account can't be named {name}")
  })
}

test "no account can have the name of a row that the table adds itself" with scenarios {
  with_inputs(port_and_farm, () => {
    (accounts, policies) = (["Port", "Mill", "Farm"], text_of("policies"))
    output = run_command("{files} --years 10 --rarity 2 --top 1").stdout
    labels = output.lines().filter(line => line.ends_with("%")).map(line => line.cut_text("  ").0)
    own_labels = labels.filter(label => not accounts.has(label))
    expect own_labels.size >= 2
    for label in own_labels {
      write_file("policies", "{policies}\n{each("{label}", "\"{label}\"")},0,500")
      expect_refusal("policies: line 5: account can't be named {label}", 10)
    }
  })
}

test "only --pricing refuses a layer named (all)" with scenarios {
  with_inputs(one_pier, () => {
    add_row("layers", "(others),700,1,1")
    expect run_command("{files} --years 8 --pricing").exit_code == 0

    change("layers", "First", "(all)")
    expect run_command("{files} --years 8{each("", " --ledger")}").exit_code == 0
    expect run_command("{files} --years 8 --pricing") == CommandResult {
      exit_code: 1,
      stderr: "stormloss: layers: line 2: layer can't be named (all) with --pricing\n",
    }
  })
}

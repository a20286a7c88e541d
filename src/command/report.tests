// The report: its opening counts, its rarities and its tables of accounts.
import server/scenarios { CommandResult, run_command, write_file }
import ../block
import ../helpers/csv_files { layers_header, policies_header, sites_header, storms_header }
import ../main { add_row, files, with_inputs }
import ./samples { Inputs, one_pier, port_and_farm, shared_layers, wood_curve }

fn rarities_in(report_text: Str) -> List<Text> {
  report_text.lines()
    .filter(line => line.starts_with("1 in ") and not line.has(':'))
    .map(line => Text(line.cut_text("  ").0))
}

test "the report has a row and a table of accounts for each different rarity, from the commonest"
    with scenarios {
  with_inputs(port_and_farm, () => {
    expect run_command("{files} --years 10 --rarity 10 --rarity 2 --rarity 5 --rarity 2")
      == CommandResult {
        stdout: """
          Catalog: 5 storms in 10 years, 6 of them without a storm
          Portfolio: 4 sites in 3 accounts, worth 17,000

          Years ranked by the reinsurer's loss
          Rarity   Rank  Year  Damage  Owner  Insurer  Reinsurer  Tail average
          1 in 2      5     -       0      0        0          0         1,650
          1 in 5      2     8   3,750    500    2,000      1,250         4,125
          1 in 10     1     3  13,500  1,500    5,000      7,000         7,000

          1 in 2: accounts' losses in the 5 worst years
          Account   Damage  Owner  Insurer  Reinsurer    Share
          Port      11,500  2,000    4,348      5,152   62.45%
          Mill       5,750      0    2,652      3,098   37.55%
          (others)   2,000    100    1,900          0    0.00%
          (all)     19,250  2,100    8,900      8,250  100.00%

          1 in 5: accounts' losses in the 2 worst years
          Account  Damage  Owner  Insurer  Reinsurer    Share
          Port     11,500  2,000    4,348      5,152   62.45%
          Mill      5,750      0    2,652      3,098   37.55%
          (all)    17,250  2,000    7,000      8,250  100.00%

          1 in 10: accounts' losses in the worst year
          Account  Damage  Owner  Insurer  Reinsurer    Share
          Port      9,000  1,500    3,118      4,382   62.60%
          Mill      4,500      0    1,882      2,618   37.40%
          (all)    13,500  1,500    5,000      7,000  100.00%

          """,
      }
  })
}

test "the usual rarities are those that the catalog is long enough for" with scenarios {
  with_inputs(port_and_farm, () => {
    expect rarities_in(run_command("{files} --years 250").stdout)
      == ["1 in 10", "1 in 100", "1 in 250"]
    expect rarities_in(run_command("{files} --years 9").stdout) == ["1 in 9"]

    too_rare = run_command("{files} --years 10 --rarity 11")
    expect too_rare.exit_code == 2 and too_rare.stderr.contains("can't be more than --years")
  })
}

test "--rank-by chooses whose loss is ranked, and --top how many accounts are listed"
    with scenarios {
  with_inputs(port_and_farm, () => {
    output = run_command("{files} --years 10 --rarity 5 --rank-by insurer --top 1").stdout
    expect output.contains("Years ranked by the insurer's loss\n")
    expect output.ends_with("""
      Account   Damage  Owner  Insurer  Reinsurer    Share
      Port      11,500  2,000    4,348      5,152   62.11%
      (others)   5,750      0    2,652      3,098   37.89%
      (all)     17,250  2,000    7,000      8,250  100.00%

      """)
  })
}

test "years that tie go by damage and then by date, and accounts that tie go by name"
    with scenarios {
  inputs = Inputs {
    ..one_pier,
    sites: "{sites_header}\nShed,Birch,25,-80,1000,wood\nPier,Acme,25,-80,1000,wood\n",
    policies: "{policies_header}\nBirch,0,10000\nAcme,0,10000\n",
    storms: """
      {storms_header}
      Abe,7,200,25,-80,150,30
      Bea,3,200,25,-80,150,30
      Cleo,250,200,25,-80,160,30

      """,
  }

  with_inputs(inputs, () => {
    expect run_command("{files} --years 250 --top 1") == CommandResult {
      stdout: """
        Catalog: 3 storms in 250 years, 247 of them without a storm
        Portfolio: 2 sites in 2 accounts, worth 2,000

        Years ranked by the reinsurer's loss
        Rarity    Rank  Year  Damage  Owner  Insurer  Reinsurer  Tail average
        1 in 10     25     -       0      0        0          0            60
        1 in 100     3     7   1,000      0      500        500           500
        1 in 250     1   250   1,200      0      700        500           500

        1 in 10: accounts' losses in the 25 worst years
        Account   Damage  Owner  Insurer  Reinsurer    Share
        Acme       1,600      0      850        750   50.00%
        (others)   1,600      0      850        750   50.00%
        (all)      3,200      0    1,700      1,500  100.00%

        1 in 100: accounts' losses in the 3 worst years
        Account   Damage  Owner  Insurer  Reinsurer    Share
        Acme       1,600      0      850        750   50.00%
        (others)   1,600      0      850        750   50.00%
        (all)      3,200      0    1,700      1,500  100.00%

        1 in 250: accounts' losses in the worst year
        Account   Damage  Owner  Insurer  Reinsurer    Share
        Acme         600      0      350        250   50.00%
        (others)     600      0      350        250   50.00%
        (all)      1,200      0      700        500  100.00%

        """,
    }
  })
}

test "with no layers, no account drives the reinsurer's loss" with scenarios {
  with_inputs(port_and_farm, () => {
    write_file("layers", layers_header)
    expect run_command("{files} --years 10").stdout
      .ends_with("No account adds to the reinsurer's loss.\n")
  })
}

test "the rankings and the accounts' tables have only the reinsurer's share of a layer"
    with scenarios {
  with_inputs(shared_layers, () => {
    expect run_command("{files} --years 8 --rarity 4 --rarity 8") == CommandResult {
      stdout: """
        Catalog: 7 storms in 8 years, 4 of them without a storm
        Portfolio: 2 sites in 2 accounts, worth 2,000

        Years ranked by the reinsurer's loss
        Rarity  Rank  Year  Damage  Owner  Insurer  Reinsurer  Tail average
        1 in 4     2     2   2,000     99    1,526        375           438
        1 in 8     1     1   2,600    396    1,704        500           500

        1 in 4: accounts' losses in the 2 worst years
        Account  Damage  Owner  Insurer  Reinsurer    Share
        Birch     2,300      0    1,803        497   56.80%
        Acme      2,300    495    1,427        378   43.20%
        (all)     4,600    495    3,230        875  100.00%

        1 in 8: accounts' losses in the worst year
        Account  Damage  Owner  Insurer  Reinsurer    Share
        Birch     1,300      0    1,001        299   59.80%
        Acme      1,300    396      703        201   40.20%
        (all)     2,600    396    1,704        500  100.00%

        """,
    }
  })
}

test "an account's figures include all of 120 storms that no layer paid for" with scenarios {
  small = List.filled_by(120, n => "T{n},{1 + n % 2},{1 + n},25,-80,150,30").join("\n")
  inputs = Inputs {
    sites: "{sites_header}\nPier,Acme,25,-80,1000,wood\nShed,Birch,25,-80,500,wood\n",
    curves: wood_curve,
    policies: "{policies_header}\nAcme,100,10000\nBirch,0,10000\n",
    layers: "{layers_header}\nFirst,1000,500,1000\n",
    storms: "{storms_header}\n{small}\nCleo,1,200,25,-80,180,30\n",
  }

  with_inputs(inputs, () => {
    expect run_command("{files} --years 2 --rarity 1 --rank-by insurer --top 1") == CommandResult {
      stdout: """
        Catalog: 121 storms in 2 years, 0 of them without a storm
        Portfolio: 2 sites in 2 accounts, worth 1,500

        Years ranked by the insurer's loss
        Rarity  Rank  Year  Damage  Owner  Insurer  Reinsurer  Tail average
        1 in 1     2     2  45,000  6,000   39,000          0        39,500

        1 in 1: accounts' losses in the 2 worst years
        Account   Damage   Owner  Insurer  Reinsurer    Share
        Acme      60,800  12,100   48,637         63   61.57%
        (others)  30,400       0   30,363         37   38.43%
        (all)     91,200  12,100   79,000        100  100.00%

        """,
    }
  })
}

test "the largest portfolio can be destroyed again and again" with scenarios {
  most = "1000000000000000000"
  tracks = List.filled_by(20, n => "T{n},1,1,0,0,1000,30").join("\n")
  inputs = Inputs {
    sites: "{sites_header}\ns,a,0,0,{most},plain",
    curves: port_and_farm.curves,
    policies: "{policies_header}\na,1,{most}",
    layers: "{layers_header}\nall,0,{most},{most}",
    storms: "{storms_header}\n{tracks}",
  }

  with_inputs(inputs, () => {
    output = run_command("{files} --years 1").stdout
    last_line = output.lines().last() else panic("there's a report")
    expect last_line.words().list().join(" ")
      == "(all) 20,000,000,000,000,000,000 20 "
        + "18,999,999,999,999,999,980 1,000,000,000,000,000,000 100.00%"
  })
}

test "accounts without a site are counted apart, and a site that's worth 0 counts" with scenarios {
  with_inputs(one_pier, () => {
    add_row("sites", "Shed,Acme,25,-80,500,wood\nLot,Cedar,25,-80,0,wood")
    add_row("policies", "Birch,0,10000\nCedar,0,10000")
    expect run_command("{files} --years 2 --rarity 1 --rarity 2 --rarity 2") == CommandResult {
      stdout: """
        Catalog: 1 storm in 2 years, 1 of them without a storm
        Portfolio: 3 sites in 2 accounts, worth 1,500, and 1 account without a site

        Years ranked by the reinsurer's loss
        Rarity  Rank  Year  Damage  Owner  Insurer  Reinsurer  Tail average
        1 in 1     2     -       0      0        0          0           250
        1 in 2     1     1   1,200    100      600        500           500

        1 in 1: accounts' losses in the 2 worst years
        Account  Damage  Owner  Insurer  Reinsurer    Share
        Acme      1,200    100      600        500  100.00%
        (all)     1,200    100      600        500  100.00%

        1 in 2: accounts' losses in the worst year
        Account  Damage  Owner  Insurer  Reinsurer    Share
        Acme      1,200    100      600        500  100.00%
        (all)     1,200    100      600        500  100.00%

        """,
    }
  })
}

test "thousands of accounts without a site are counted apart, in several blocks of accounts"
    with scenarios {
  with_inputs(one_pier, () => {
    names = List.filled_by(block.most_accounts + 2000, n => "A{n.zero_pad(5)}")
    write_file("policies", "{policies_header}{names.map(name => "\n{name},0,1").join("")}")

    // Accounts in both blocks are at the same place in theirs, and one site is kept in parts.
    rows =
      List.filled_by(1200, n => "S{n},{names[n % 600 + n / 600 * block.most_accounts]},0,0,0,wood")
    write_file("sites", "{sites_header}\n{rows.join("\n")}\nVast,A00000,0,0,5000000001,wood")
    expect run_command("{files} --years 1").stdout.lines()[1]
      == "Portfolio: 1,201 sites in 1,200 accounts, worth 5,000,000,001, "
        + "and 17,184 accounts without a site"
  })
}

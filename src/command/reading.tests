// Reading the files: the forms that they may take, their headings and their mistakes.
import server/scenarios { CommandResult, run_command, write_file }
import ../helpers/csv_files { curves_header, policies_header, sites_header, storms_header }
import ../main { add_row, change, expect_refusal, files, with_inputs }
import ./samples { Inputs, one_pier, port_and_farm, shared_layers }

test "any file may have only its header" with scenarios {
  with_inputs(port_and_farm, () => {
    write_file("sites", sites_header)
    if each(true, false) { write_file("policies", "{policies_header}\n") }
    if each(true, false) { write_file("curves", curves_header) }
    if each(true, false) { write_file("storms", storms_header) }
    expect run_command("{files} --years 10 --rank-by damage").stdout
      .ends_with("No account adds to total damage.\n")
  })
}

test "a file that a quick reader gives up on gets the same report" with scenarios {
  with_inputs(port_and_farm, () => {
    expected = run_command("{files} --years 10")
    write_file("sites", "\n{port_and_farm.sites}")
    change("storms", "Ezra,8,", "Ezra,{each("8.00", "8e+0", "\t8")},")
    expect expected.exit_code == 0 and run_command("{files} --years 10") == expected
  })
}

test "one file from a spreadsheet can be both the sites and the policies" with scenarios {
  both = "\u{feff}limit,value,note,site,account,curve,longitude,latitude,deductible\r\n"
    + "300,500.00,\"two\r\nlines\",Shed,Birch,wood,-80,25,0\r\n"
    + "10000,1000,,Pier,\"Acme\",wood,-80,25,100\r\n"
  inputs = Inputs { ..one_pier, sites: both, storms: "{storms_header}\nAbe,1,200,25,-80,180,30\n" }
  with_inputs(inputs, () => {
    expect run_command("{files.replace("--policies policies", "--policies sites")} --years 1")
      == CommandResult {
        stdout: """
          Catalog: 1 storm in 1 year, 0 of them without a storm
          Portfolio: 2 sites in 2 accounts, worth 1,500

          Years ranked by the reinsurer's loss
          Rarity  Rank  Year  Damage  Owner  Insurer  Reinsurer  Tail average
          1 in 1     1     1   1,200    200      500        500           500

          1 in 1: accounts' losses in the worst year
          Account  Damage  Owner  Insurer  Reinsurer    Share
          Acme        800    100      350        350   70.00%
          Birch       400    100      150        150   30.00%
          (all)     1,200    200      500        500  100.00%

          """,
      }
  })
}

test "a place, a day, a wind and a radius may each be at either end of its range" with scenarios {
  inputs = Inputs {
    ..one_pier,
    sites: "{sites_header}\nNorth,Acme,90,360,1000,wood\nSouth,Acme,-90,-180,2000,wood\n",
    curves: "{curves_header}\nwood,0,0\nwood,1000,100\n",
    storms: """
      {storms_header}
      Abe,1,1,90,-180,1000,0.1
      Bea,1,366,-90,360,500,10000
      Cleo,2,366,0,0,0,0.1

      """,
  }

  with_inputs(inputs, () => {
    expect run_command("{files} --years 2 --ledger") == CommandResult {
      stdout: """
        year,day,storm,damage,owner,insurer,reinsurer,layer First
        1,1,Abe,1006,100,406,500,500
        1,366,Bea,1443,100,843,500,500
        2,366,Cleo,0,0,0,0,0

        """,
    }
  })
}

test "a mistake in a file is reported with its line, and nothing is printed" with scenarios {
  with_inputs(port_and_farm, () => {
    expect run_command("{files} --years 8") == CommandResult {
      exit_code: 1,
      stderr: "stormloss: storms: line 7: year 9 is past the catalog's last, which is 8\n",
    }

    write_file("layers", "")
    expect run_command("{files} --years 10") == CommandResult {
      exit_code: 1,
      stderr: "stormloss: layers: the header has no column layer\n",
    }
  })
}

test "a mistake in a track point is refused, even if the point could do no damage" with scenarios {
  with_inputs(one_pier, () => {
    write_file("storms", "{storms_header}\nAbe,1,200,25,-80,180,30\nAbe,1,200,-60,100,0,0.09\n")
    expect_refusal("storms: line 3: radius_km must be from 0.1 to 10000")
  })
}

test "layers that overlap are reported before a mistake in the storms" with scenarios {
  with_inputs(one_pier, () => {
    add_row("layers", "Second,699,500,1000")
    write_file("storms", "{storms_header}\nAbe,1,200,25,-80,180,30\nAbe,1,201,25,-80,180,30\n")
    expect_refusal("layers: layers First and Second overlap")
  })
}

test "of two files that are invalid or missing, the one that's read first is reported"
    with scenarios {
  in_order = [
    ("curves", "curve"),
    ("policies", "account"),
    ("layers", "layer"),
    ("sites", "site"),
    ("storms", "storm"),
  ]
  first = each(0..4)
  ((file, column), (later, _)) = (in_order[first], in_order[each(first + 1..5)])
  with_inputs(one_pier, () => {
    for name in [file, later] { write_file("./{name}", "") }
    without = files.replace("--{later} {later}", "--{later} missing")
    expect run_command("{each(files, without)} --years 1") == CommandResult {
      exit_code: 1,
      stderr: "stormloss: {file}: the header has no column {column}\n",
    }

    expect run_command("{files.replace("--{file} {file}", "--{file} missing")} --years 1")
      == CommandResult { exit_code: 2, stderr: "stormloss: missing: no such file or folder\n" }
  })
}

test "an empty cell for a layer's share is refused" with scenarios {
  with_inputs(shared_layers, () => {
    change("layers", "1000,50,100", "1000,,100")
    expect_refusal(
      "layers: line 3: share_percent is empty, but must be a number with at most 4 decimal places",
      8,
    )
  })
}

test "a mistyped heading doesn't lose a layer's share, or what a reinstatement costs"
    with scenarios {
  with_inputs(one_pier, () => {
    (more_headings, more_cells, mistyped, right) = each(
      (" share_percent", "40", " share_percent", "share_percent"),
      ("Share_percent", "40", "Share_percent", "share_percent"),
      ("share_percent,SharePercent", "40,50", "SharePercent", "share_percent"),
      (
        "share_percent,Reinstatement Percent",
        "40,100",
        "Reinstatement Percent",
        "reinstatement_percent",
      ),
    )

    change("layers", "yearly_cap", "yearly_cap,{more_headings}")
    change("layers", "1000", "1000,{more_cells}")
    expect_refusal("layers: the header's column \"{mistyped}\" must be spelled {right}", 2)
  })
}

test "only a near miss of an optional heading is refused, and only in the layers file"
    with scenarios {
  with_inputs(one_pier, () => {
    write_file("policies", "{policies_header},Share_percent\nAcme,100,10000,5\nBirch,0,10000,5")
    change("layers", "yearly_cap", "yearly_cap,share,share_percent_2026,share_percent")
    change("layers", "1000", "1000,10,20,40")
    expect run_command("{files} --years 2 --ledger") == CommandResult {
      stdout: """
        year,day,storm,damage,owner,insurer,reinsurer,layer First
        1,200,Cleo,800,100,500,200,200

        """,
    }
  })
}

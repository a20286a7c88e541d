// Reading the files: the forms that they may take, their headings and their mistakes.
import server/scenarios { CommandResult, run_command, write_file }
import ../helpers/csv_files { curves_header, policies_header, sites_header, storms_header }
import ../main { change, expect_refusal, files, with_inputs }
import ./samples { one_pier, port_and_farm, shared_layers }

test "any file may have only its header" with scenarios {
  with_inputs(port_and_farm, () => {
    write_file("sites", sites_header)
    if each(true, false) { write_file("policies", "{policies_header}\n") }
    if each(true, false) { write_file("curves", curves_header) }
    if each(true, false) { write_file("storms", storms_header) }
    expect run_command("{files} --years 10 --rank-by damage").stdout
      .ends_with("No account adds to total damage.\n")
  })
}

test "a file that a quick reader gives up on gets the same report" with scenarios {
  with_inputs(port_and_farm, () => {
    expected = run_command("{files} --years 10")
    write_file("sites", "\n{port_and_farm.sites}")
    change("storms", "Ezra,8,", "Ezra,{each("8.00", "8e+0", "\t8")},")
    expect expected.exit_code == 0 and run_command("{files} --years 10") == expected
  })
}

test "a mistake in a file is reported with its line, and nothing is printed" with scenarios {
  with_inputs(port_and_farm, () => {
    expect run_command("{files} --years 8") == CommandResult {
      exit_code: 1,
      stderr: "stormloss: storms: line 7: year 9 is past the catalog's last, which is 8\n",
    }

    write_file("layers", "")
    expect run_command("{files} --years 10") == CommandResult {
      exit_code: 1,
      stderr: "stormloss: layers: the header has no column layer\n",
    }
  })
}

test "an empty cell for a layer's share is refused" with scenarios {
  with_inputs(shared_layers, () => {
    change("layers", "1000,50,100", "1000,,100")
    expect_refusal(
      "layers: line 3: share_percent is empty, but must be a number with at most 4 decimal places",
      8,
    )
  })
}

test "a mistyped heading doesn't lose a layer's share, or what a reinstatement costs"
    with scenarios {
  with_inputs(one_pier, () => {
    (more_headings, more_cells, mistyped, right) = each(
      (" share_percent", "40", " share_percent", "share_percent"),
      ("Share_percent", "40", "Share_percent", "share_percent"),
      ("share_percent,SharePercent", "40,50", "SharePercent", "share_percent"),
      (
        "share_percent,Reinstatement Percent",
        "40,100",
        "Reinstatement Percent",
        "reinstatement_percent",
      ),
    )

    change("layers", "yearly_cap", "yearly_cap,{more_headings}")
    change("layers", "1000", "1000,{more_cells}")
    expect_refusal("layers: the header's column \"{mistyped}\" must be spelled {right}", 2)
  })
}

test "only a near miss of an optional heading is refused, and only in the layers file"
    with scenarios {
  with_inputs(one_pier, () => {
    write_file("policies", "{policies_header},Share_percent\nAcme,100,10000,5\nBirch,0,10000,5")
    change("layers", "yearly_cap", "yearly_cap,share,share_percent_2026,share_percent")
    change("layers", "1000", "1000,10,20,40")
    expect run_command("{files} --years 2 --ledger") == CommandResult {
      stdout: """
        year,day,storm,damage,owner,insurer,reinsurer,layer First
        1,200,Cleo,800,100,500,200,200

        """,
    }
  })
}

// The table that --pricing prints.
import server/scenarios { CommandResult, run_command, write_file }
import ../helpers/csv_files { layers_header, policies_header, sites_header, storms_header }
import ../main { add_row, files, with_inputs }
import ./samples { Inputs, one_pier, shared_layers, wood_curve }

test "--pricing has a row for each layer, from the lowest, and one for all of them" with scenarios {
  with_inputs(shared_layers, () => {
    expect run_command("{files} --years 8 --pricing") == CommandResult {
      stdout: """
        Catalog: 7 storms in 8 years, 4 of them without a storm
        Portfolio: 2 sites in 2 accounts, worth 2,000

        Layer   Share  Years hit  Years used up  Average  Deviation  Loss on line  Premium
        First     50%          3              1      100        171        40.03%       78
        Second  12.5%          2              0       16         41        12.51%       15
        (all)       -          3              1      116        189             -       93

        """,
    }
  })
}

test "layers with no cap, no limit, no share, a cap under the limit or no loss are priced"
    with scenarios {
  inputs = Inputs {
    ..shared_layers,
    layers: """
      {layers_header},reinstatement_percent,share_percent
      No cap,0,100,0,100,100
      Empty,100,0,500,100,33.3333
      Declined,100,100,200,100,0
      Short cap,200,400,101,1000,100.0000
      Remote,5000,1000,2000,0,0.0001

      """,
    storms: "{storms_header}\nAbe,1,200,25,-80,125,30\n",
  }

  with_inputs(inputs, () => {
    expect run_command("{files} --years 2 --pricing") == CommandResult {
      stdout: """
        Catalog: 1 storm in 2 years, 1 of them without a storm
        Portfolio: 2 sites in 2 accounts, worth 2,000

        Layer         Share  Years hit  Years used up  Average  Deviation  Loss on line  Premium
        No cap         100%          0              0        0          0         0.00%        0
        Empty      33.3333%          0              0        0          0             -        0
        Declined         0%          1              0        0          0        50.00%        0
        Short cap      100%          1              1       51         51        12.63%       51
        Remote      0.0001%          0              0        0          0         0.00%        0
        (all)             -          1              1       51         51             -       51

        """,
    }
  })
}

test "prices are exact for the largest portfolio" with scenarios {
  inputs = Inputs {
    sites: "{sites_header}\nPier,Acme,25,-80,1000000000000000000,wood\n",
    curves: wood_curve,
    policies: "{policies_header}\nAcme,0,1000000000000000000\n",
    layers: """
      {layers_header},reinstatement_percent
      Vast,1,400000000000000000,1000000000000000000,125

      """,
    storms: """
      {storms_header}
      Abe,1,200,25,-80,200,30
      Bea,1,201,25,-80,200,30
      Cleo,1,202,25,-80,200,30
      Dot,2,200,25,-80,113,30

      """,
  }

  with_inputs(inputs, () => {
    expect run_command("{files} --years 7 --pricing") == CommandResult {
      stdout: """
        Catalog: 4 storms in 7 years, 5 of them without a storm
        Portfolio: 1 site in 1 account, worth 1,000,000,000,000,000,000

        Layer  Share  Years hit  Years used up                  Average                Deviation  Loss on line                  Premium
        Vast    100%          2              1  161,428,571,428,571,428  345,271,262,774,588,849        40.36%  121,750,841,750,841,751
        (all)      -          2              1  161,428,571,428,571,428  345,271,262,774,588,849             -  121,750,841,750,841,751

        """,
    }
  })
}

test "with no layers, --pricing still has the row (all)" with scenarios {
  with_inputs(one_pier, () => {
    write_file("layers", layers_header)
    if each(true, false) { write_file("storms", storms_header) }
    expect run_command("{files} --years {each(1, Int.max_value())} --pricing").stdout.ends_with("""
      worth 1,000

      Layer  Share  Years hit  Years used up  Average  Deviation  Loss on line  Premium
      (all)      -          0              0        0          0             -        0

      """)
  })
}

test "in --pricing, counts of years have commas, and a loss on line has none" with scenarios {
  with_inputs(one_pier, () => {
    write_file("layers", "{layers_header},share_percent\nA,0,1,11,10")
    tracks = List.filled_by(11_000, n => "T{n},{1 + n % 1000},1,25,-80,200,30").join("\n")
    write_file("storms", "{storms_header}\n{tracks}")
    expect run_command("{files} --years 1000 --pricing").stdout.lines()[4].words().list()
      == ["A", "10%", "1,000", "1,000", "1", "0", "1100.00%", "1"]
  })
}

test "--pricing counts accounts without a site apart, even if there are no sites at all"
    with scenarios {
  with_inputs(one_pier, () => {
    write_file("sites", sites_header)
    add_row("policies", "Birch,0,10000")
    expect run_command("{files} --years 2 --pricing") == CommandResult {
      stdout: """
        Catalog: 1 storm in 2 years, 1 of them without a storm
        Portfolio: 0 sites in 0 accounts, worth 0, and 2 accounts without a site

        Layer  Share  Years hit  Years used up  Average  Deviation  Loss on line  Premium
        First   100%          0              0        0          0         0.00%        0
        (all)      -          0              0        0          0             -        0

        """,
    }
  })
}

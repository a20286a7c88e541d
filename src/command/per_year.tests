// The averages that --per-year shows.
import server/scenarios { CommandResult, run_command }
import ../helpers/csv_files { layers_header, policies_header, sites_header, storms_header }
import ../main { files, with_inputs }
import ./samples { Inputs, shared_layers, wood_curve }

// The accounts' values and deductibles are in the ratio 5 : 3 : 2, so their averages are whole.
const three_accounts = Inputs {
  sites: """
    {sites_header}
    Pier,Acme,25,-80,60000,wood
    Shed,Birch,25,-80,36000,wood
    Barn,Cedar,25,-80,24000,wood

    """,
  curves: wood_curve,
  policies: "{policies_header}\nAcme,6000,100000\nBirch,3600,100000\nCedar,2400,100000\n",
  layers: "{layers_header},share_percent\nFirst,12000,48000,72000,50\n",
  storms: """
    {storms_header}
    Abe,1,200,25,-80,150,30
    Bea,1,210,25,-80,170,30
    Cleo,3,200,25,-80,200,30
    Dot,6,200,25,-80,130,30

    """,
}

test "--per-year shows the accounts' yearly averages" with scenarios {
  with_inputs(three_accounts, () => {
    expect run_command("{files} --years 8 --rarity 4 --rarity 8 --per-year") == CommandResult {
      stdout: """
        Catalog: 4 storms in 8 years, 5 of them without a storm
        Portfolio: 3 sites in 3 accounts, worth 120,000

        Years ranked by the reinsurer's loss
        Rarity  Rank  Year   Damage   Owner  Insurer  Reinsurer  Tail average
        1 in 4     2     3  120,000  12,000   84,000     24,000        30,000
        1 in 8     1     1  144,000  24,000   84,000     36,000        36,000

        1 in 4: accounts' average yearly losses in the 2 worst years
        Account   Damage   Owner  Insurer  Reinsurer    Share
        Acme      66,000   9,000   42,000     15,000   50.00%
        Birch     39,600   5,400   25,200      9,000   30.00%
        Cedar     26,400   3,600   16,800      6,000   20.00%
        (all)    132,000  18,000   84,000     30,000  100.00%

        1 in 8: accounts' average yearly losses in the worst year
        Account   Damage   Owner  Insurer  Reinsurer    Share
        Acme      72,000  12,000   42,000     18,000   50.00%
        Birch     43,200   7,200   25,200     10,800   30.00%
        Cedar     28,800   4,800   16,800      7,200   20.00%
        (all)    144,000  24,000   84,000     36,000  100.00%

        """,
    }
  })
}

test "--per-year counts years without storms, and averages (others) too" with scenarios {
  with_inputs(three_accounts, () => {
    expect run_command("{files} --years 12 --rarity 2 --top 1 --per-year") == CommandResult {
      stdout: """
        Catalog: 4 storms in 12 years, 9 of them without a storm
        Portfolio: 3 sites in 3 accounts, worth 120,000

        Years ranked by the reinsurer's loss
        Rarity  Rank  Year  Damage  Owner  Insurer  Reinsurer  Tail average
        1 in 2     6     -       0      0        0          0        11,000

        1 in 2: accounts' average yearly losses in the 6 worst years
        Account   Damage  Owner  Insurer  Reinsurer    Share
        Acme      25,000  4,000   15,500      5,500   50.00%
        (others)  25,000  4,000   15,500      5,500   50.00%
        (all)     50,000  8,000   31,000     11,000  100.00%

        """,
    }

    expect run_command("{files} --years 8 --rarity 2 --rank-by owner --top 0 --per-year")
      == CommandResult {
        stdout: """
          Catalog: 4 storms in 8 years, 5 of them without a storm
          Portfolio: 3 sites in 3 accounts, worth 120,000

          Years ranked by the owners' loss
          Rarity  Rank  Year  Damage  Owner  Insurer  Reinsurer  Tail average
          1 in 2     4     -       0      0        0          0        12,000

          1 in 2: accounts' average yearly losses in the 4 worst years
          Account   Damage   Owner  Insurer  Reinsurer    Share
          (others)  75,000  12,000   46,500     16,500  100.00%
          (all)     75,000  12,000   46,500     16,500  100.00%

          """,
      }
  })
}

test "with --per-year, averages add up along each row and down each column" with scenarios {
  with_inputs(shared_layers, () => {
    // report.tests has the sums for these files. The nearest figures would give Birch
    // 902 + 249 of 1,150, and "(all)" 248 + 1,615 + 438 of 2,300.
    expect run_command("{files} --years 8 --rarity 4 --per-year").stdout.ends_with("""
      1 in 4     2     2   2,000     99    1,526        375           438

      1 in 4: accounts' average yearly losses in the 2 worst years
      Account  Damage  Owner  Insurer  Reinsurer    Share
      Birch     1,150      0      901        249   56.80%
      Acme      1,150    247      714        189   43.20%
      (all)     2,300    247    1,615        438  100.00%

      """)
  })
}

test "the average in (all) is rounded as the Tail average is" with scenarios {
  inputs = Inputs {
    sites: "{sites_header}\nPier,Acme,25,-80,100,wood\n",
    curves: wood_curve,
    policies: "{policies_header}\nAcme,0,1000\n",
    layers: "{layers_header}\nFirst,0,1000,1000\n",
    storms: """
      {storms_header}
      Abe,1,200,25,-80,151,30
      Bea,2,200,25,-80,130,30
      Cleo,4,200,25,-80,119,30

      """,
  }

  with_inputs(inputs, () => {
    expect run_command("{files} --years 6 --rarity 2 --rarity 3 --per-year") == CommandResult {
      stdout: """
        Catalog: 3 storms in 6 years, 3 of them without a storm
        Portfolio: 1 site in 1 account, worth 100

        Years ranked by the reinsurer's loss
        Rarity  Rank  Year  Damage  Owner  Insurer  Reinsurer  Tail average
        1 in 2     3     4      19      0        0         19            33
        1 in 3     2     2      30      0        0         30            41

        1 in 2: accounts' average yearly losses in the 3 worst years
        Account  Damage  Owner  Insurer  Reinsurer    Share
        Acme         33      0        0         33  100.00%
        (all)        33      0        0         33  100.00%

        1 in 3: accounts' average yearly losses in the 2 worst years
        Account  Damage  Owner  Insurer  Reinsurer    Share
        Acme         41      0        0         41  100.00%
        (all)        41      0        0         41  100.00%

        """,
    }
  })
}

test "an average of 0 keeps its row and its Share, and an empty table's title says average"
    with scenarios {
  inputs = Inputs {
    sites: "{sites_header}\nPier,Acme,25,-80,8000,wood\nShed,Birch,25,-80,1,wood\n",
    curves: wood_curve,
    policies: "{policies_header}\nAcme,0,10000\nBirch,0,10000\n",
    layers: "{layers_header}\n",
    storms: "{storms_header}\nAbe,2,200,25,-80,200,30\n",
  }

  with_inputs(inputs, () => {
    expect run_command("{files} --years 4 --rarity 1 --rank-by damage --per-year")
      == CommandResult {
        stdout: """
          Catalog: 1 storm in 4 years, 3 of them without a storm
          Portfolio: 2 sites in 2 accounts, worth 8,001

          Years ranked by total damage
          Rarity  Rank  Year  Damage  Owner  Insurer  Reinsurer  Tail average
          1 in 1     4     -       0      0        0          0         2,000

          1 in 1: accounts' average yearly losses in the 4 worst years
          Account  Damage  Owner  Insurer  Reinsurer    Share
          Acme      2,000      0    2,000          0   99.99%
          Birch         0      0        0          0    0.01%
          (all)     2,000      0    2,000          0  100.00%

          """,
      }

    expect run_command("{files} --years 4 --rarity 2 --per-year") == CommandResult {
      stdout: """
        Catalog: 1 storm in 4 years, 3 of them without a storm
        Portfolio: 2 sites in 2 accounts, worth 8,001

        Years ranked by the reinsurer's loss
        Rarity  Rank  Year  Damage  Owner  Insurer  Reinsurer  Tail average
        1 in 2     2     -       0      0        0          0             0

        1 in 2: accounts' average yearly losses in the 2 worst years
        No account adds to the reinsurer's loss.

        """,
    }
  })
}

test "--ledger and --pricing ignore --per-year" with scenarios {
  with_inputs(three_accounts, () => {
    expect run_command("{files} --years 8 --ledger --per-year") == CommandResult {
      stdout: """
        year,day,storm,damage,owner,insurer,reinsurer,layer First
        1,200,Abe,60000,12000,30000,18000,18000
        1,210,Bea,84000,12000,54000,18000,18000
        3,200,Cleo,120000,12000,84000,24000,24000
        6,200,Dot,36000,12000,18000,6000,6000

        """,
    }

    expect run_command("{files} --years 8 --pricing --per-year") == CommandResult {
      stdout: """
        Catalog: 4 storms in 8 years, 5 of them without a storm
        Portfolio: 3 sites in 3 accounts, worth 120,000

        Layer  Share  Years hit  Years used up  Average  Deviation  Loss on line  Premium
        First    50%          3              1    8,250     13,055        34.38%    8,250
        (all)      -          3              1    8,250     13,055             -    8,250

        """,
    }
  })
}

// The CSV that --ledger prints.
import server/scenarios { CommandResult, run_command }
import ../main { files, with_inputs }
import ./samples { port_and_farm, shared_layers }

test "the ledger has each storm's loss, in date order" with scenarios {
  with_inputs(port_and_farm, () => {
    expect run_command("{files} --years 10 --ledger") == CommandResult {
      stdout: """
        year,day,storm,damage,owner,insurer,reinsurer,layer low,layer high
        3,200,Bram,6000,500,2000,3500,2000,1500
        3,250,Cleo,7500,1000,3000,3500,1000,2500
        7,100,Dora,2000,100,1900,0,0,0
        8,240,Ezra,3750,500,2000,1250,1250,0
        9,240,Fay,0,0,0,0,0,0

        """,
    }
  })
}

test "the ledger's layer columns are the reinsurer's share" with scenarios {
  with_inputs(shared_layers, () => {
    expect run_command("{files} --years 8 --ledger") == CommandResult {
      stdout: """
        year,day,storm,damage,owner,insurer,reinsurer,layer First,layer Second
        1,200,Abe,500,99,301,100,100,0
        1,210,Bea,600,99,350,151,151,0
        1,220,Cleo,700,99,401,200,200,0
        1,230,Dot,800,99,652,49,49,0
        2,200,Eve,2000,99,1526,375,250,125
        4,200,Fay,200,99,101,0,0,0
        5,200,Gil,400,99,251,50,50,0

        """,
    }
  })
}

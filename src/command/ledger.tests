// The CSV that --ledger prints.
import server/scenarios { CommandResult, run_command }
import ../helpers/csv_files {
  curves_header, layers_header, policies_header, sites_header, storms_header,
}
import ../main { files, with_inputs }
import ./samples { Inputs, one_pier, port_and_farm, shared_layers }

test "the ledger has each storm's loss, in date order" with scenarios {
  with_inputs(port_and_farm, () => {
    expect run_command("{files} --years 10 --ledger") == CommandResult {
      stdout: """
        year,day,storm,damage,owner,insurer,reinsurer,layer low,layer high
        3,200,Bram,6000,500,2000,3500,2000,1500
        3,250,Cleo,7500,1000,3000,3500,1000,2500
        7,100,Dora,2000,100,1900,0,0,0
        8,240,Ezra,3750,500,2000,1250,1250,0
        9,240,Fay,0,0,0,0,0,0

        """,
    }
  })
}

test "the ledger's layer columns are the reinsurer's share" with scenarios {
  with_inputs(shared_layers, () => {
    expect run_command("{files} --years 8 --ledger") == CommandResult {
      stdout: """
        year,day,storm,damage,owner,insurer,reinsurer,layer First,layer Second
        1,200,Abe,500,99,301,100,100,0
        1,210,Bea,600,99,350,151,151,0
        1,220,Cleo,700,99,401,200,200,0
        1,230,Dot,800,99,652,49,49,0
        2,200,Eve,2000,99,1526,375,250,125
        4,200,Fay,200,99,101,0,0,0
        5,200,Gil,400,99,251,50,50,0

        """,
    }
  })
}

test "storms on one day use up a cap in the byte order of their names, and no layer drops down"
    with scenarios {
  inputs = Inputs {
    ..one_pier,
    policies: "{policies_header}\nAcme,0,10000\n",
    layers: "{layers_header}\nHigh,500,300,1000\nLow,100,400,500\n",
    storms: """
      {storms_header}
      abe,1,200,25,-80,160,30
      "Zed, late",1,200,25,-80,170,30
      Bea,1,199,25,-80,130,30
      Dot,2,1,25,-80,160,30

      """,
  }

  with_inputs(inputs, () => {
    expect run_command("{files} --years 2 --ledger") == CommandResult {
      stdout: """
        year,day,storm,damage,owner,insurer,reinsurer,layer Low,layer High
        1,199,Bea,300,0,100,200,200,0
        1,200,"Zed, late",700,0,200,500,300,200
        1,200,abe,600,0,500,100,0,100
        2,1,Dot,600,0,100,500,400,100

        """,
    }
  })
}

test "a storm damages sites on both sides of the date line, each by its own curve" with scenarios {
  inputs = Inputs {
    sites: """
      {sites_header}
      Pier,Acme,0,179.5,1000,wood
      Shed,Birch,0,-179.5,1000,brick
      Barn,Birch,0,183.5,1000,wood

      """,
    curves: "{curves_header}\nwood,100,0\nwood,200,100\nbrick,150,10\nbrick,250,40\nbrick,280,50\n",
    policies: "{policies_header}\nAcme,100,10000\nBirch,0,400\n",
    layers: "{layers_header}\nFirst,200,500,1000\n",
    storms: """
      {storms_header}
      Abe,1,200,0,179.5,120,30
      Bea,2,200,0,-179.5,149,30
      Abe,1,200,0,-179.5,260,30

      """,
  }

  with_inputs(inputs, () => {
    expect run_command("{files} --years 2 --ledger") == CommandResult {
      stdout: """
        year,day,storm,damage,owner,insurer,reinsurer,layer First
        1,200,Abe,783,133,200,450,450
        2,200,Bea,0,0,0,0,0

        """,
    }
  })
}

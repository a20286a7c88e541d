// Sets of input files that the tests of several subjects start from.
import ../helpers/csv_files {
  curves_header, layers_header, policies_header, sites_header, storms_header,
}

// The text of each file.
pub data Inputs { sites: Text, curves: Text, policies: Text, layers: Text, storms: Text }

// Each km/h over 100 destroys 1% of a site.
pub const wood_curve = "{curves_header}\nwood,100,0\nwood,200,100\n"

// The smallest sample, in which the storm Cleo passes one pier twice.
pub const one_pier = Inputs {
  sites: "{sites_header}\nPier,Acme,25,-80,1000,wood\n",
  curves: wood_curve,
  policies: "{policies_header}\nAcme,100,10000\n",
  layers: "{layers_header}\nFirst,200,500,1000\n",
  storms: "{storms_header}\nCleo,1,200,25,-80,180,30\nCleo,1,200,25.1,-80,170,30\n",
}

// The mill is beside the port, and the farm is far away. Each km/h over 100 destroys 0.5% of a
// site. None of these files ends with a line break.
pub const port_and_farm = Inputs {
  sites: """
    {sites_header}
    dock,Port,25,-80,6000,plain
    crane,Port,25,-80,4000,plain
    mill,Mill,25.1,-80,5000,plain
    barn,Farm,45,-100,2000,plain
    """,
  curves: "{curves_header}\nplain,100,0\nplain,300,100",
  policies: "{policies_header}\nPort,500,4000\nMill,0,5000\nFarm,100,2000",
  layers: "{layers_header}\nlow,2000,2000,3000\nhigh,4000,9000,9000",
  storms: """
    {storms_header}
    Cleo,3,250,25,-80,200,30
    Bram,3,200,25,-80,180,30
    Bram,3,200,25,-80.1,160,30
    Dora,7,100,45,-100,300,30
    Ezra,8,240,25,-80,150,30
    Fay,9,240,0,0,250,30
    """,
}

// The reinsurer takes only a share of each layer. Year 1 uses up the first layer, and leaves half a
// unit of its share over after one storm.
pub const shared_layers = Inputs {
  sites: "{sites_header}\nPier,Acme,25,-80,1000,wood\nShed,Birch,25,-80,1000,wood\n",
  curves: wood_curve,
  policies: "{policies_header}\nAcme,99,10000\nBirch,0,10000\n",
  layers: """
    {layers_header},share_percent,reinstatement_percent
    Second,700,1000,1500,12.5,50
    First,200,500,1000,50,100

    """,
  storms: """
    {storms_header}
    Cleo,1,220,25,-80,135,30
    Abe,1,200,25,-80,125,30
    Bea,1,210,25,-80,130,30
    Dot,1,230,25,-80,140,30
    Eve,2,200,25,-80,200,30
    Fay,4,200,25,-80,110,30
    Gil,5,200,25,-80,120,30

    """,
}

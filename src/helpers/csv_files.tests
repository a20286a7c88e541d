// Helpers for the tests that write input files.

pub const sites_header = "site,account,latitude,longitude,value,curve"
pub const curves_header = "curve,wind_kmh,damage_percent"
pub const policies_header = "account,deductible,limit"
pub const layers_header = "layer,attachment,event_limit,yearly_cap"
pub const storms_header = "storm,year,day,latitude,longitude,wind_kmh,radius_km"

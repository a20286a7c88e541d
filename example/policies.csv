account,deductible,limit
Seaview Hotels,2000000,120000000
Gulf Freight,1000000,80000000
Bayou Chemical,5000000,150000000
Magnolia Homes,500000,100000000
Inland Schools,250000,40000000

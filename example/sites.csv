site,account,latitude,longitude,value,curve
Miami Beach hotel,Seaview Hotels,25.79,-80.13,180000000,masonry
Key West hotel,Seaview Hotels,24.56,-81.78,60000000,timber
Naples resort,Seaview Hotels,26.14,-81.80,95000000,masonry
Tampa terminal,Gulf Freight,27.92,-82.44,140000000,steel
Mobile terminal,Gulf Freight,30.69,-88.04,110000000,steel
New Orleans warehouse,Gulf Freight,29.93,-90.08,70000000,masonry
Galveston tanks,Bayou Chemical,29.31,-94.79,220000000,steel
Lake Charles plant,Bayou Chemical,30.22,-93.25,310000000,steel
Biloxi estate,Magnolia Homes,30.40,-88.89,75000000,timber
Pensacola estate,Magnolia Homes,30.42,-87.22,90000000,timber
Fort Myers estate,Magnolia Homes,26.64,-81.87,65000000,timber
Orlando campus,Inland Schools,28.54,-81.38,120000000,masonry

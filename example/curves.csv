curve,wind_kmh,damage_percent
timber,90,0
timber,130,2
timber,170,12
timber,220,45
timber,290,100
masonry,100,0
masonry,150,2
masonry,200,14
masonry,260,45
masonry,330,85
steel,120,0
steel,180,3
steel,250,18
steel,330,55

# stormloss

Runs every storm in a catalog past every insured site, applies policies and reinsurance layers, and shows which accounts drive the worst years.

{"stet_version":4,"text":"First, cost. Second, health.\n\nRebuttal\n[Live rebuttal 0:20]\n\nCost\nFares rose.\n[POI 10s]\nPupils walk.\n\nHealth\nLungs heal.","cuts":{"positions":[3]},"rulings":{"Health":{"section":1}}}

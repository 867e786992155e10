{"stet_version":6,"text":"First, cost. Second, health.\n\nRebuttal\n[Live rebuttal 0:20]\n\nCost\nFares rose.\n[POI 10s]\n[Look up]\nEvidence:\nPupils walk.\n\nHealth\nLungs heal.","cuts":{"positions":[4,5,3],"clicks":[[5],[3]]},"rulings":{"Health":{"section":1}}}

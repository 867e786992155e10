{"stet_version":3,"text":"First, cost. Second, health.\n\nCost\nFares rose.\n— Adam Smith\nPupils walk.\n\nHealth\nLungs heal.","cuts":{"positions":[3]},"rulings":{"Cost":{"section":3}}}

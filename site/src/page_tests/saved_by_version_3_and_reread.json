{"stet_version":3,"text":"First, cost. Second, health.\n\nCost\nFares rose.\n[POI 10s]\nPoint taken: pupils walk.\nExample:\nFees rose.\n\nHealth\nLungs heal.","cuts":{"positions":[3,6]},"rulings":{"Health":{"section":2}}}

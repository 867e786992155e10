{"stet_version":2,"text":"First, harm.\nCost\nIt is dear.\nFares rose [3].\nWe are poor.\nHealth\nWe cough.","cuts":{"positions":[2]},"rulings":{"Harm":{"section":3}},"has_old_marks":false}

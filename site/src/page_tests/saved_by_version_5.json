{"stet_version":5,"text":"First, cost. Second, health.\n\nCost\nFares rose.\n**[Live rebuttal 0:10]**\nPoint taken: pupils walk.\nExample:\nIt hurts all who are over the age of\n16. They pay the most.\n\nHealth\nLungs heal.\n","cuts":{"positions":[3,7]},"rulings":{"Cost":{"section":3}}}

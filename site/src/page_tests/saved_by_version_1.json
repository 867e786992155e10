{"text":"(deep breath)\n\nFirst, cost. Second, harm.\n\nCost\nIt costs too much.\n[Look at the judges]\nWe paid for it twice.\n\nHealth\nSubpoint A: Lungs\nThe smoke makes us cough.\n\nSubpoint B: Hearts\nIt hurts.\n(pause)\n\nIt kills.\n(pause)\nThe stress wears us down.","cuts":{"positions":[2,8]},"rulings":{"Harm":{"section":3}}}

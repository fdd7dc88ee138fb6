Crack length: 96.197 mm (95.880 mm as traced)
Junctions: 2 (2 with 3 branches)
Islands: 3 (200.000000 mm² in all)
Joins made: 3
Meetings ruled: 1
Places left open: 0
Places accepted: 1

Junctions
  (20, 0): 3 branches
  (20, 20): 3 branches

Islands
  (20, 0) to (40, 20): 100.000000 mm²
  (0, 0) to (20, 20): 87.500000 mm²
  (5, 5) to (15, 15): 12.500000 mm²

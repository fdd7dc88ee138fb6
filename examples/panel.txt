Crack length: 96.180 mm (95.880 mm as traced)
Junctions: 2 (2 with 3 branches)
Islands: 3 (200.000000 mm² in all)
Joins made: 3
Places left open: 2

Junctions
  (20, 0): 3 branches
  (20, 20): 3 branches

Islands
  (20, 0) to (40, 20): 100.000000 mm²
  (0, 0) to (20, 20): 87.500000 mm²
  (5, 5) to (15, 15): 12.500000 mm²

Left open
  cracks run side by side:
    (25, 10): end of twin-1
    (25, 10.4): end of twin-2
  cracks run side by side:
    (35, 10): end of twin-1
    (35, 10.4): end of twin-2

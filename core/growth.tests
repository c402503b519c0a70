expect margin_of(0, 50, 1 << 30) == 1 << 20
expect margin_of(10_000_008, 33, 1 << 30) == 3_300_002
expect margin_of(1000, 50, 2001) == 500
expect margin_of(8 << 30, Int.max_value(), 12 << 30) == 2 << 30
expect margin_of(4096, 1, 4096) == 0

test "packing a point loses nothing" (point: Point) { expect PackedPoint(point).unpack() == point }

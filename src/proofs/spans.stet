// Facts about a strip and its pieces that inserting and painting rely on.

part of spans

pub proof fn area_of_a_strip(band: Band, strip: Int, width: Side, edge: Columns) {
  require 0 <= strip < band.strip_count()
  require every row in 0..strip_height {
    edge[row] == if has_bit32(band.rows_of(strip), row) { width } else { 0 }
  }

  claim total(edge) == band.height_of(strip) * width

  prove every rows in 0..=strip_height {
    range_list(0, rows).sum(row => edge.get(row) else 0) == min(rows, band.height_of(strip)) * width
  }
}

proof fn pieces_start_past(piece: Runs, pieces: [Runs], edge: Columns) {
  require pieces.has(piece), piece.is_tidy()
  require every row in 0..strip_height {
    every x: Int {
      if any_has(pieces, row, x) { edge[row] <= x }
    }
  }

  claim is_at_most(edge, piece.start)

  prove every row in 0..strip_height {
    if piece.size(row) > 0 { any_has(pieces, row, piece.start[row]) }
  }
}

proof fn pieces_keep_to_the_first_row(pieces: [Runs]) {
  require every row in 1..strip_height {
    every x: Int { not any_has(pieces, row, x) }
  }

  claim every piece in pieces { piece.is_on_first_row() }

  prove every piece in pieces {
    every row in 0..strip_height {
      if piece.size(row) > 0 { any_has(pieces, row, piece.start[row]) }
    }
  }
}

proof fn one_row_is_one_bit(runs: Runs, rows: Rows) {
  require runs.is_on_first_row()
  require every row in 0..strip_height {
    if has_bit32(rows, row) { runs.size(row) > 0 }
  }

  claim rows.count_ones() <= 1
}

// The lemmas behind puzzle's claims.
part of puzzle

// One row of each strip, from left to right, makes that row of the page.
proof fn strips_make_row(strips: [Strip], width: Int, row: Int, cells: [Cell]) {
  require width >= 1
  require every place, strip in strips {
    0 <= row < strip.size
      and strip[row].size == width
      and every at, cell in strip[row] { cell == (cells.get(place * width + at) else " ") }
  }

  claim strips.flat_map(strip => strip[row]) == padded_row(cells, strips.size * width)

  if strips.size > 0 {
    strips_make_row(strips[..strips.size - 1], width, row, cells)
  }
}

// Cuts a page into strips.
import ./page { Cell, Page }

const max_width = 4
const strips_per_player = 4

// A strip's rows, from the top.
pub type Strip = List<List<Cell>>

// A narrow page is cut finer, so that everyone has a few strips.
pub fn width_for(columns: Int, players: Int) -> Int {
  require columns >= 1, players >= 1

  min(columns.ceil_div(strips_per_player * players), max_width)
}

// Returns the strips from left to right. Short rows are filled out with spaces, so that no strip's
// shape gives away that it's the last.
pub fn cut(sheet: Page, width: Int) -> List<Strip> {
  require width >= 1
  claim result.size == sheet.columns.ceil_div(width)
  claim every strip in result {
    strip.size == sheet.rows.size and every cells in strip { cells.size == width }
  }

  // No character is lost.
  claim every row, cells in sheet.rows {
    every column, cell in cells { result[column / width][row][column % width] == cell }
  }

  // Nothing is repeated or added: each place on a strip shows its own column of the page.
  claim every place, strip in result {
    every row, cells in strip {
      every at, cell in cells { cell == (sheet.rows[row].get(place * width + at) else " ") }
    }
  }

  List.filled_by(sheet.columns.ceil_div(width), place => strip_at(sheet, place * width, width))
}

fn strip_at(sheet: Page, first_column: Int, width: Int) -> Strip {
  sheet.rows.map(cells => List.filled_by(width, at => cell_at(cells, first_column + at)))
}

fn cell_at(cells: [Cell], column: Int) -> Cell { cells.get(column) else " " }

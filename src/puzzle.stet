// The strips of one match, and who may see what. No other module can reach their text or their
// true order, except through `row_seen_by`.
//
// Strips are numbered in a shuffled order, and a strip's "place" is its position on the page.
// Seats and rows count from 0.
import random
import ./page { Cell, Page }
import ./shredder { Strip }

pub type Puzzle {
  original: Frozen<List<Strip>>,  // by place
  places: List<Int>,              // by strip
  pub readonly width: Int,
  pub readonly row_count: Int,
  pub readonly players: Int,
  pub readonly read_aloud: Set<(Int, Int)> = Set(),  // a strip and a row
}
  // Each part of the page is exactly one strip.
  claim is_arrangement(@places, @original.value.size)

// True if `count` strips each have a different one of `count` places.
spec fn is_arrangement(places: [Int], count: Int) -> Bool {
  places.size == count and every place in places { 0 <= place < count } and every a in 0..count {
    every b in 0..count { a == b or places[a] != places[b] }
  }
}

pub fn deal(sheet: Page, players: Int, edit rng: random.Rng) -> Puzzle {
  require 1 <= players <= sheet.columns
  claim result.original.value == shredder.cut(sheet, result.width)
  claim result.read_aloud.is_empty()

  width = shredder.width_for(sheet.columns, players)
  strips = shredder.cut(sheet, width)
  var places = List.filled_by(strips.size, place => place)
  rng.shuffle(edit places)
  Puzzle { original: Frozen.of(strips), places, width, row_count: sheet.rows.size, players }
}

pub fn Puzzle.strip_count(self) -> Int { @places.size }

pub fn Puzzle.has_strip(self, strip: Int) -> Bool { 0 <= strip < @places.size }

pub fn Puzzle.holder(self, strip: Int) -> Int {
  require @has_strip(strip), @players >= 1
  claim 0 <= result < @players

  strip * @players / @places.size
}

fn Puzzle.text(self, strip: Int) -> read Strip { @original.value[@places[strip]] }

// Returns none if the row is hidden from the viewer, which is a seat, or none for the host.
pub fn Puzzle.row_seen_by(self, viewer: Int?, strip: Int, row: Int) -> List<Cell>? {
  claim (result is not none) == (viewer == @holder(strip) or @read_aloud.has((strip, row)))
  claim if result is some(cells) { cells == @original.value[@places[strip]][row] }

  is_visible = viewer == @holder(strip) or @read_aloud.has((strip, row))
  if is_visible { @text(strip)[row] } else { none }
}

pub fn Puzzle.read_out(edit self, seat: Int, strip: Int, row: Int) {
  proved require @holder(strip) == seat
  claim identical(self, Puzzle { ..old self, read_aloud: @read_aloud })
  claim every other: (Int, Int) {
    @read_aloud.has(other) == ((old @read_aloud).has(other) or other == (strip, row))
  }

  @read_aloud.add((strip, row))
}

// The strips of one match: who may see what, and what's taped. No other module can reach their
// text or their true order, except through `row_seen_by`, `original_rows` and `wrong_pairs`.
//
// Strips are numbered in a shuffled order, and a strip's "place" is its position on the page.
// Seats and rows count from 0.
part puzzle_proofs

import random
import ./layout
import ./page { Cell, Page }
import ./refusal { refuse }
import ./shredder { Strip }
import ./tiling

const max_undos = 10

// `places` is one way to finish the page, and not the only one. Identical strips trade places in
// it whenever that lets a join be made.
pub type Puzzle {
  original: Frozen<List<Strip>>,  // by place
  places: List<Int>,              // by strip
  pub readonly width: Int,
  pub readonly row_count: Int,
  pub readonly players: Int,
  pub readonly read_aloud: Set<(Int, Int)> = Set(),  // a strip and a row
  pub readonly right_of: List<Int?>,  // by strip, what's taped to its right edge
  pub readonly layout: List<Int>,  // the team's best attempt: the strips from left to right
  pub readonly earlier_layouts: List<List<Int>> = [],  // what `undo` goes back to, oldest first
  pub readonly tape: Int,  // the lengths that are left
  pub readonly chosen_ending: Ending? = none,  // once the team gives up, or hands the layout in
  pub readonly sheet: ProofOnly<Page>,  // the page that was dealt
}
  claim is_cut_from(@original.value, @sheet, @width) and @row_count == @sheet.rows.size
  claim @players >= 1

  // Each part of the page is exactly one strip.
  claim is_arrangement(@places, @original.value.size)

  // The page can still be restored without undoing any join.
  claim keeps_joins(@places, @right_of)

  // The layout has every strip exactly once, and never parts or reorders what's taped.
  claim layout.is_sound(@layout, @right_of)
  claim every earlier in @earlier_layouts { layout.is_sound(earlier, @right_of) }

  claim @earlier_layouts.size <= 10

  // Nothing changes the page, or undoes a join.
  claim every method {
    identical(@sheet, old @sheet) and every strip, neighbor in old @right_of {
      neighbor is none or @right_of.get(strip) == some(neighbor)
    }
  }

pub type Verdict =
  | taped
  | wrong
  | dead_end  // It reads correctly, but with the joins so far, the page couldn't be finished.

pub type Ending = restored | out_of_tape | given_up | handed_in

// A row of the page, filled out with spaces to this many columns.
spec fn padded_row(cells: [Cell], columns: Int) -> [Cell] {
  range_list(0, columns).map(column => cells.get(column) else " ")
}

// True if the strips, side by side, show the whole page and then only spaces.
spec fn is_cut_from(strips: [Strip], sheet: Page, width: Int) -> Bool {
  width >= 1 and strips.size * width >= sheet.columns and every place, strip in strips {
    strip.size == sheet.rows.size and every row, cells in strip {
      cells.size == width
        and every at, cell in cells { cell == (sheet.rows[row].get(place * width + at) else " ") }
    }
  }
}

// True if `count` strips each have a different one of `count` places.
spec fn is_arrangement(places: [Int], count: Int) -> Bool {
  places.size == count and every place in places { 0 <= place < count } and every a in 0..count {
    every b in 0..count { a == b or places[a] != places[b] }
  }
}

spec fn keeps_joins(places: [Int], right_of: [Int?]) -> Bool {
  right_of.size == places.size and every left, neighbor in right_of {
    if neighbor is some(right) {
      0 <= right < places.size and places[right] == places[left] + 1
    }
  }
}

fn starting_tape(strip_count: Int) -> Int { 2 + strip_count / 6 }

pub fn deal(sheet: Page, players: Int, edit rng: random.Rng) -> Puzzle {
  require 1 <= players <= sheet.columns
  claim identical(result.sheet, sheet)
  claim result.original.value == shredder.cut(sheet, result.width)
  claim every at, strip in result.layout { strip == at }
  claim result.earlier_layouts.is_empty()
  claim result.read_aloud.is_empty() and every neighbor in result.right_of { neighbor is none }

  width = shredder.width_for(sheet.columns, players)
  strips = shredder.cut(sheet, width)
  var places = List.filled_by(strips.size, place => place)
  rng.shuffle(edit places)
  right_of: List<Int?> = List.filled(strips.size, none)
  tape = starting_tape(strips.size)
  row_count = sheet.rows.size
  Puzzle {
    original: Frozen.of(strips),
    places,
    width,
    row_count,
    players,
    right_of,
    layout: List.filled_by(strips.size, strip => strip),
    tape,
    sheet: proof_only(sheet),
  }
}

pub fn Puzzle.strip_count(self) -> Int { @places.size }

pub fn Puzzle.has_strip(self, strip: Int) -> Bool { 0 <= strip < @places.size }

spec fn Puzzle.dealt_to(self, strip: Int) -> Int { strip * @players / max(@places.size, 1) }

pub fn Puzzle.holder(self, strip: Int) -> Int {
  require @has_strip(strip), @players >= 1
  claim 0 <= result < @players
  claim result == @dealt_to(strip)

  strip * @players / @places.size
}

fn Puzzle.text(self, strip: Int) -> read Strip { @original.value[@places[strip]] }

pub fn Puzzle.is_taped(self, strip: Int) -> Bool {
  claim result == (@right_of[strip] is not none or any neighbor in @right_of { neighbor == strip })

  @right_of[strip] is not none or @right_of.has(strip)
}

// Returns none while the match goes on.
pub fn Puzzle.ending(self) -> Ending? {
  spec is_one_piece = @right_of.count(neighbor => neighbor is none) == 1
  claim (result == :restored) == (is_one_piece or (@tape != 0 and @chosen_ending == :restored))
  claim (result is none) == (not is_one_piece and @tape != 0 and @chosen_ending is none)

  if @right_of.count(neighbor => neighbor is none) == 1 { return :restored }
  if @tape == 0 { :out_of_tape } else { @chosen_ending }
}

pub fn Puzzle.give_up(edit self) { @chosen_ending = :given_up }

// True if the layout, character by character, shows the page that was dealt.
pub spec fn Puzzle.layout_reads_as_page(self) -> Bool {
  is_cut_from(@layout.map(strip => @original.value[@places[strip]]), @sheet, @width)
}

// Right pairs aren't enough, since with identical strips they can make another page.
pub fn Puzzle.hand_in(edit self) {
  claim @chosen_ending == if (old self).layout_reads_as_page() { :restored } else { :handed_in }
  claim identical(self, Puzzle { ..old self, chosen_ending: @chosen_ending })

  is_restored = every place, strip in @layout { @text(strip) == @original.value[place] }
  @chosen_ending = if is_restored { :restored } else { :handed_in }
}

// Returns the page as it was before it was cut, or none while the match goes on.
pub fn Puzzle.original_rows(self) -> List<Text>? {
  claim (result is none) == (@ending() is none)

  // It's the page that was dealt, row for row, with only spaces added at the right.
  claim if result is some(rows) {
    columns = @strip_count() * @width
    columns >= @sheet.columns
      and rows.size == @sheet.rows.size
      and every row, cells in @sheet.rows { rows[row] == padded_row(cells, columns).join("") }
  }

  if @ending() is none { return none }
  prove every row, cells in @sheet.rows {
    @original.value.flat_map(strip => strip[row]) == padded_row(cells, @strip_count() * @width)
  } by {
    strips_make_row(@original.value, @width, row, cells)
  }

  List.filled_by(@row_count, row => @original.value.flat_map(strip => strip[row]).join(""))
}

// Returns the neighbors in the layout that don't read correctly, or none while the match goes on.
pub fn Puzzle.wrong_pairs(self) -> List<(Int, Int)>? {
  claim (result is none) == (@ending() is none)
  claim if result is some(wrong) {
    (every at in 1..@layout.size {
      wrong.has((@layout[at - 1], @layout[at])) == not @is_on_page(@layout[at - 1], @layout[at])
    })
      and every pair in wrong {
        any at in 1..@layout.size { pair == (@layout[at - 1], @layout[at]) }
      }
  }

  if @ending() is none { return none }
  List
    .filled_by(@layout.size - 1, at => (@layout[at], @layout[at + 1]))
    .filter(((left, right)) => not @reads_correctly(left, right))
}

// Returns none if the row is hidden from the viewer, which is a seat, or none for the host.
pub fn Puzzle.row_seen_by(self, viewer: Int?, strip: Int, row: Int) -> List<Cell>? {
  claim if viewer == @holder(strip) or @is_taped(strip) or @ending() is not none {
    result is not none
  } else {
    (result is not none) == @read_aloud.has((strip, row))
  }

  claim if result is some(cells) { cells == @original.value[@places[strip]][row] }

  is_visible = viewer == @holder(strip)
    or @read_aloud.has((strip, row))
    or @is_taped(strip)
    or @ending() is not none
  if is_visible { @text(strip)[row] } else { none }
}

pub spec fn Puzzle.has_same_row(self, other: Puzzle, strip: Int, row: Int) -> Bool {
  0 <= strip < min(@places.size, other.places.size)
    and 0 <= row < min(@row_count, other.row_count)
    and @text(strip)[row] == other.text(strip)[row]
}

// True if the match is on, and the two differ only in the strips' true order, and in rows that
// are neither the viewer's, nor taped, nor read out.
pub spec fn Puzzle.looks_like(self, other: Puzzle, viewer: Int?) -> Bool {
  @ending() is none
    and @places.size == other.places.size
    and (@width, @row_count, @players) == (other.width, other.row_count, other.players)
    and identical(@read_aloud, other.read_aloud)
    and @right_of == other.right_of
    and @layout == other.layout
    and @earlier_layouts == other.earlier_layouts
    and (@tape, @chosen_ending) == (other.tape, other.chosen_ending)
    and every strip in 0..@places.size {
      every row in 0..@row_count {
        is_own = viewer is some(seat) and seat == @dealt_to(strip)
        if is_own or @is_taped(strip) or @read_aloud.has((strip, row)) {
          @has_same_row(other, strip, row)
        }
      }
    }
}

pub spec fn Puzzle.differs_only_in_reading(self, other: Puzzle) -> Bool {
  identical(self, Puzzle { ..other, read_aloud: @read_aloud })
}

pub spec fn Puzzle.differs_only_in_layout(self, other: Puzzle) -> Bool {
  identical(self, Puzzle { ..other, layout: @layout, earlier_layouts: @earlier_layouts })
}

pub fn Puzzle.read_out(edit self, seat: Int, strip: Int, row: Int) {
  proved require @holder(strip) == seat
  claim identical(self, Puzzle { ..old self, read_aloud: @read_aloud })
  claim every other: (Int, Int) {
    @read_aloud.has(other) == ((old @read_aloud).has(other) or other == (strip, row))
  }

  @read_aloud.add((strip, row))
}

pub fn Puzzle.lay(edit self, named: [Int]) {
  moved = layout.laid(@layout, @right_of, named)
  if moved == @layout { return }
  if @earlier_layouts.size == max_undos { _ = @earlier_layouts.remove(0) }
  @earlier_layouts.push(replace(edit @layout, moved))
}

// Takes back the latest `lay` that's remembered.
pub fn Puzzle.undo(edit self) {
  @layout = @earlier_layouts.pop() else fail refuse("There's no `lay` to take back.")
}

// Returns the runs of strips that are taped together, each from left to right. A loose strip is a
// piece by itself. Their order comes from the strips' numbers, so it says nothing about the page.
pub fn Puzzle.pieces(self) -> List<List<Int>> { pieces_of(@right_of) }

// True if each of these strips is taped to the next, and nothing is taped to the left of the first.
spec fn is_run(strips: [Int], right_of: [Int?]) -> Bool {
  strips.size >= 1 and not right_of.has(strips[0]) and every at, strip in strips {
    0 <= strip < right_of.size and (at + 1 == strips.size or right_of[strip] == strips[at + 1])
  }
}

// True if these are whole runs, in the order of their first strips, and one starts at each free
// left edge below `count`.
spec fn are_pieces(pieces: [List<Int>], right_of: [Int?], count: Int) -> Bool {
  (every piece in pieces {
    is_run(piece, right_of) and piece[0] < count and right_of[piece[piece.size - 1]] is none
  })
    and (every b in 0..pieces.size {
      every a in 0..b { pieces[a][0] < pieces[b][0] }
    })
    and every strip in 0..count {
      right_of.has(strip) or any piece in pieces { piece[0] == strip }
    }
}

fn pieces_of(right_of: [Int?]) -> List<List<Int>> {
  claim are_pieces(result, right_of, right_of.size)

  var pieces = List<List<Int>>()
  for first in 0..right_of.size {
    // Every piece that starts with an earlier strip has been found.
    invariant are_pieces(pieces, right_of, first)

    if right_of.has(first) { continue }
    var piece: List<Int> = [first]
    while right_of[piece[piece.size - 1]] is some(next) {
      invariant every at in 0..piece.size - 1 {
        0 <= piece[at] < right_of.size and right_of[piece[at]] == piece[at + 1]
      }

      piece.push(next)
    }

    pieces.push(piece)
  }

  pieces
}

// True if the page has these two texts next to each other anywhere.
fn Puzzle.reads_correctly(self, left: Int, right: Int) -> Bool {
  page = @original.value
  for place in 1..page.size {
    if page[place - 1] == @text(left) and page[place] == @text(right) { return true }
  }

  false
}

// True if these two strips' texts are side by side somewhere on the page.
pub spec fn Puzzle.is_on_page(self, left: Int, right: Int) -> Bool {
  @has_strip(left) and @has_strip(right) and any place in 1..@original.value.size {
    @original.value[place - 1] == @text(left) and @original.value[place] == @text(right)
  }
}

// True if putting the strips in these places keeps these joins, and reads as the page.
spec fn Puzzle.is_restored_by(self, places: [Int], right_of: [Int?]) -> Bool {
  is_arrangement(places, @places.size)
    and keeps_joins(places, right_of)
    and every strip, place in places { @original.value[place] == @text(strip) }
}

// True if there's any way to finish the page that has these two strips side by side.
pub spec fn Puzzle.can_finish_with(self, left: Int, right: Int) -> Bool {
  @has_strip(left) and @has_strip(right) and any places: List<Int> {
    @is_restored_by(places, @right_of) and places[right] == places[left] + 1
  }
}

// Tries to tape `right` to the right edge of `left`.
pub fn Puzzle.join(edit self, left: Int, right: Int) -> Verdict {
  require @has_strip(left), @has_strip(right), @tape >= 1
  require @right_of[left] is none, not @right_of.has(right)

  // Only the text counts, and not which of two identical strips has it.
  claim (result is not :wrong) == (old self).is_on_page(left, right)

  claim @tape == old @tape - if result is :wrong { 1 } else { 0 }

  // No other join is made or undone, and no strip's text changes.
  claim every strip, neighbor in @right_of {
    if result is :taped and strip == left {
      neighbor == right
    } else {
      neighbor == (old @right_of)[strip]
    }
  }

  claim every strip in 0..@places.size { @text(strip) == (old self).text(strip) }
  claim identical(self, Puzzle {
    ..old self,
    places: @places,
    right_of: @right_of,
    layout: @layout,
    earlier_layouts: @earlier_layouts,
    tape: @tape,
  })

  // No `lay` is forgotten, and an earlier layout stays as it was unless it would part this join.
  claim @earlier_layouts.size == (old @earlier_layouts).size
  claim every at, earlier in old @earlier_layouts {
    if result is not :taped or layout.has_pair(earlier, left, right) {
      @earlier_layouts[at] == earlier
    }
  }

  // Any strip that would do is taped, so a dead end really is one.
  claim if (old self).can_finish_with(left, right) { result is :taped }

  if not @reads_correctly(left, right) {
    @tape -= 1
    return :wrong
  }

  var right_of = @right_of
  right_of[left] = right

  if @places[right] != @places[left] + 1 {
    places = @rearranged(right_of) else return :dead_end
    if not @is_solution(places, right_of) { panic("the search returned a wrong arrangement") }
    @places = places
  }

  proof no_piece_is_a_tube(@layout, @right_of, @places, left, right)
  @layout = layout.with_piece_after(@layout, @right_of, left, right)

  // The join is made in the earlier layouts too, so that going back to one can't part it.
  @earlier_layouts = @earlier_layouts.map(earlier => {
    // The two strips aren't the ends of one piece in this layout either.
    proof no_piece_is_a_tube(earlier, @right_of, @places, left, right)
    layout.with_piece_after(earlier, @right_of, left, right)
  })

  @right_of = right_of
  :taped
}

// Returns a place for each strip that keeps these joins and reads as the page.
fn Puzzle.rearranged(self, right_of: [Int?]) -> List<Int>? {
  claim if result is none {
    every places: List<Int> { not @is_restored_by(places, right_of) }
  }

  page = @original.value
  pieces = pieces_of(right_of)
  kinds = page.map(text => page.find(text) else panic("the page has its own strips"))
  shapes = pieces.map(piece => piece.map(strip => kinds[@places[strip]]))

  prove every solution: List<Int> {
    if @is_restored_by(solution, right_of) {
      tiling.can_finish(kinds, shapes, tiling.none_placed(shapes.size))
    }
  } by {
    solution_orders_pieces(kinds, shapes, pieces, right_of, solution, 0)
  }

  order = try tiling.order_pieces(kinds, shapes)

  var places = @places
  for place, strip in order.flat_map(index => pieces[index]) { places[strip] = place }
  places
}

// Checks the search's answer, so that the rules don't depend on the search being right.
fn Puzzle.is_solution(self, places: [Int], right_of: [Int?]) -> Bool {
  claim if result {
    is_arrangement(places, @places.size) and keeps_joins(places, right_of)
  }

  claim if result {
    every strip, place in places { @original.value[place] == @text(strip) }
  }

  if places.size != @places.size or right_of.size != @places.size { return false }
  for strip, place in places {
    if not 0 <= place < places.size or places[..strip].has(place) { return false }
    if @original.value[place] != @text(strip) { return false }
    if right_of[strip] is some(right) and places.get(right) != place + 1 { return false }
  }

  true
}

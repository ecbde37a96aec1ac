// Draws the canopy as it is now, in ASCII.
part legibility

import ./canopy { Hold, Point }
import ./rulebook
import ./troop { Troop }

const max_rows = 14  // When branches sag further than this shows, the picture is squeezed.
const max_columns = 80

// Players know the holds as a, b, c and so on.
pub fn hold_name(hold: Size) -> Char { Char(u8(hold) + 'a') }

// The character that stands for each seat's gibbon. The first to join with an initial keeps it.
pub fn marks(names: [Text]) -> List<u8> {
  // Every gibbon has a mark, and no two look alike.
  claim result.size == names.size
  claim every seat in 0..result.size { not result[..seat].has(result[seat]) }

  var chosen = names.map(name => initial(name))
  for seat, name in names {
    if chosen[..seat].has(chosen[seat]) { chosen[seat] = spare_mark(name, chosen) }
  }

  chosen
}

fn spare_mark(name: Str, taken: [u8]) -> u8 {
  choices = "{name.upper_ascii()}ABCDEFGHIJKLMNOPQRSTUVWXYZ"
  choices.bytes.first_where(mark => mark.is_letter() and not taken.has(mark))
    else panic("a family is smaller than the alphabet")
}

pub fn initial(name: Str) -> u8 { name.upper_ascii()[0] }

data Cell { row: Int, column: Int }
type Canvas { rows: List<List<u8>> }

fn Canvas.put(edit self, cell: Cell, mark: u8) {
  claim every other: Cell {
    @at(other) == if other == cell { mark } else { (old self).at(other) }
  }

  @rows.grow_to(cell.row + 1, [])
  @rows[cell.row].grow_to(cell.column + 1, ' ')
  @rows[cell.row][cell.column] = mark
}

// Marks the cells between `from` and `to`.
fn Canvas.join(edit self, from: Cell, to: Cell) {
  claim if (old self).has_only_scenery() { @has_only_scenery() }

  down = to.row - from.row
  right = to.column - from.column
  mark: u8 = if right == 0 {
    '|'
  } else if down == 0 {
    '-'
  } else if down * right > 0 {
    '\\'
  } else {
    '/'
  }

  steps = max(down.abs(), right.abs())
  for step in 1..steps {
    row = from.row + (2 * down * step + steps).floor_div(2 * steps)
    column = from.column + (2 * right * step + steps).floor_div(2 * steps)
    @put(Cell { row, column }, if row == from.row { '-' } else { mark })
  }
}

// Each gibbon is drawn under its hold, as the character that `marks` gives it, with * for the
// infant.
pub fn draw(troop: Troop, names: [Text]) -> Text {
  claim terminates

  paint(troop, marks(names)).canvas.rows.map(row => row.utf8_lossy()).join("\n")
}

// `holds` says where each hold's letter is.
data Painting { canvas: Canvas, holds: List<Cell> }

fn paint(troop: Troop, seat_marks: [u8]) -> Painting {
  require seat_marks.size == troop.gibbons.size
  claim result.holds.size == troop.trees.holds.size

  // It fits a terminal, with the holds in their true order from left to right.
  claim every row in result.canvas.rows { row.size <= 80 }
  claim is_in_order(troop, result.holds)

  // Every gibbon can be seen under its own hold, and so can the infant until it's across.
  claim every seat, gibbon in troop.gibbons { result.shows(gibbon.hold, seat_marks[seat]) }
  claim if troop.infant is :held_by(seat) { result.shows(troop.gibbons[seat].hold, '*') }

  // Nobody is drawn anywhere else.
  claim every cell: Cell {
    is_scenery(result.canvas.at(cell)) or result.holds.has(cell) or any hold: Size {
      hangs_from(cell, result.holds, hold)
        and is_on(troop, seat_marks, hold, result.canvas.at(cell))
    }
  }

  // Every hold's letter can be seen, as long as no other hold is the same distance along.
  claim every hold, cell in result.holds {
    if every later in hold + 1..result.holds.size {
      rulebook.distance(troop, later) != rulebook.distance(troop, hold)
    } {
      result.canvas.at(cell) == 'a' + hold
    }
  }

  holds = troop.trees.holds
  var cells = place(List.filled_by(holds.size, hold => troop.position(hold)))
  crowds = List.filled_by(holds.size, hold => crowd_on(troop, seat_marks, hold))

  // Its width depends on whether the crowds are in rows, so it's measured once it has been drawn.
  loop {
    // Narrowing never changes the holds' order, so no letter comes to hide another.
    invariant cells.size == holds.size and is_in_order(troop, cells)
    decreases rightmost(cells)

    figures = arrange(cells, crowds)
    var canvas = scenery(holds, cells, figures)
    canvas.put_figures(figures)
    canvas.put_letters(cells)
    if canvas.rows.all(row => row.size <= max_columns) {
      painting = Painting { canvas, holds: cells }
      proof crowds_are_shown(painting, figures, crowds)
      return painting
    }

    cells = narrowed(cells)
  }
}

// Takes out the column that's furthest from any hold. That's in a gap, so trees keep their shapes.
fn narrowed(holds: [Cell]) -> List<Cell> {
  claim result.size == holds.size and 0 <= rightmost(result) < rightmost(holds)
  claim every one in 0..holds.size {
    every other in 0..holds.size {
      (result[one].column < result[other].column) == (holds[one].column < holds[other].column)
    }
  }

  spare = List
    .filled_by(rightmost(holds), column => column)
    .filter(column => holds.all(cell => cell.column != column))
  cut = spare.max_by(column => lowest(holds.map(cell => (cell.column - column).abs())))
    else panic("a canopy has far fewer holds than a terminal has columns")
  holds.map(cell => if cell.column > cut { Cell { ..cell, column: cell.column - 1 } } else { cell })
}

fn rightmost(cells: [Cell]) -> Int { highest(cells.map(cell => cell.column)) }

// The branches, and trunks that reach below the lowest figure.
fn scenery(holds: [Hold], cells: [Cell], figures: [Figure]) -> Canvas {
  claim result.has_only_scenery()

  ground = highest(cells.map(cell => cell.row + 1) + figures.map(figure => figure.cell.row)) + 1
  var canvas = Canvas { rows: [] }
  for at, hold in holds {
    base = if hold.parent is some(parent) {
      cells[parent]
    } else {
      Cell { ..cells[at], row: ground }
    }

    canvas.join(base, cells[at])
  }

  canvas
}

fn Canvas.put_figures(edit self, figures: [Figure]) {
  proved require never_overlap(figures)
  claim every figure in figures { @at(figure.cell) == figure.mark }
  claim every cell: Cell {
    @at(cell) == (old self).at(cell) or any figure in figures { figure.cell == cell }
  }

  for figure in figures { @put(figure.cell, figure.mark) }
}

fn Canvas.put_letters(edit self, holds: [Cell]) {
  claim every cell: Cell { holds.has(cell) or @at(cell) == (old self).at(cell) }
  claim every hold, cell in holds { holds[hold + 1..].has(cell) or @at(cell) == 'a' + hold }

  for hold, cell in holds { @put(cell, u8(Int(hold_name(hold)))) }
}

// A gibbon or the infant, as it's drawn.
data Figure { hold: Size, cell: Cell, mark: u8 }

// Puts each hold's crowd in a row under it. If any row would mislead, all the crowds go in columns,
// so that no row can cross a column and seem to be part of it.
fn arrange(holds: [Cell], crowds: [List<u8>]) -> List<Figure> {
  claim is_clear(result, holds) and never_overlap(result)
  claim are_placed(result, holds, crowds)
  claim every hold in 0..holds.size { has_crowd(result, hold, crowds[hold]) }

  rows = in_rows(holds, crowds)
  if is_readable(rows, holds) { rows } else { in_columns(holds, crowds) }
}

fn in_rows(holds: [Cell], crowds: [List<u8>]) -> List<Figure> {
  claim are_placed(result, holds, crowds)
  claim every hold in 0..holds.size { has_crowd(result, hold, crowds[hold]) }

  var figures = List<Figure>()
  for hold, letter in holds {
    invariant hold <= crowds.size
      and every earlier in 0..hold { has_crowd(figures, earlier, crowds[earlier]) }

    figures.append(row_at(Cell { ..letter, row: letter.row + 1 }, hold, crowds[hold]))
  }

  figures
}

fn row_at(left: Cell, hold: Size, crowd: [u8]) -> List<Figure> {
  claim has_crowd(result, hold, crowd)

  List.filled_by(crowd.size, at => Figure {
    hold,
    cell: Cell { ..left, column: left.column + at },
    mark: crowd[at],
  })
}

fn in_columns(holds: [Cell], crowds: [List<u8>]) -> List<Figure> {
  claim terminates
  claim is_clear(result, holds)
  claim are_placed(result, holds, crowds)
  claim every hold in 0..holds.size { has_crowd(result, hold, crowds[hold]) }

  top_down = List.filled_by(holds.size, hold => Size(hold)).sorted_by(hold => holds[hold].row)
  var figures = List<Figure>()
  for done, hold in top_down {
    invariant are_placed(figures, holds, crowds)
      and every figure in figures { top_down[..done].has(figure.hold) }
    invariant every earlier in top_down[..done] {
      earlier < crowds.size and has_crowd(figures, earlier, crowds[earlier])
    }

    add_column(edit figures, holds, crowds, hold)
  }

  figures
}

// A crowd begins as near to its hold as it can, which may be below the crowd in the next column.
fn add_column(edit figures: List<Figure>, holds: [Cell], crowds: [List<u8>], hold: Size) {
  proved require is_clear(figures, holds)
  claim terminates
  claim is_clear(figures, holds)
  claim (old figures).is_prefix_of(figures) and has_crowd(figures, hold, crowds[hold])
  claim are_placed(figures[(old figures).size..], holds, crowds)
  claim every figure in figures[(old figures).size..] { figure.hold == hold }

  // The search ends, because a column that's below everything else is in nothing's way.
  spec floor = max(lowest_row(holds), lowest_row(figures.map(figure => figure.cell))) + 2
  first = figures.size
  var top = holds[hold]
  loop {
    invariant figures == old figures
    decreases floor - top.row

    top.row += 1
    figures.append(column_at(top, hold, crowds[hold]))
    if is_readable(figures, holds) { return }
    figures.truncate(first)
  }
}

fn column_at(top: Cell, hold: Size, crowd: [u8]) -> List<Figure> {
  claim has_crowd(result, hold, crowd)

  List.filled_by(crowd.size, at => Figure {
    hold,
    cell: Cell { ..top, row: top.row + at },
    mark: crowd[at],
  })
}

fn is_readable(figures: [Figure], holds: [Cell]) -> Bool {
  claim result == is_clear(figures, holds)

  figures.all(figure => {
    Cell { row, column } = figure.cell
    above = Cell { row: row - 1, column }
    is_under_another = holds.has(above) and holds.get(figure.hold) != above
    runs_into_another = figures.any(other => {
      other.hold != figure.hold
        and (other.cell.row - row).abs() + (other.cell.column - column).abs() <= 1
    })

    not (holds.has(figure.cell) or runs_into_another or is_under_another)
  })
}

// A character is about twice as tall as it's wide, so a row covers at least two units of height.
fn place(points: [Point]) -> List<Cell> {
  claim result.size == points.size and every at, point in points { result[at].column == point.x }

  top = highest(points.map(point => point.y))
  row_height = max(2, highest(points.map(point => top - point.y)).ceil_div(max_rows))
  points.map(point => Cell { row: (top - point.y) / row_height, column: point.x })
}

fn highest(numbers: [Int]) -> Int { numbers.max() else panic("a canopy has holds") }

fn lowest(numbers: [Int]) -> Int { numbers.min() else panic("a canopy has holds") }

fn crowd_on(troop: Troop, seat_marks: [u8], hold: Size) -> List<u8> {
  require seat_marks.size == troop.gibbons.size
  claim every mark in result { is_on(troop, seat_marks, hold, mark) }
  claim every seat, gibbon in troop.gibbons {
    if gibbon.hold == hold {
      result.has(seat_marks[seat]) and if rulebook.has_infant(troop, seat) { result.has('*') }
    }
  }

  var crowd = List<u8>()
  for seat, gibbon in troop.gibbons {
    if gibbon.hold != hold { continue }
    crowd.push(seat_marks[seat])
    if troop.infant == :held_by(seat) { crowd.push('*') }
  }

  crowd
}

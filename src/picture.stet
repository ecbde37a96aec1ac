// Draws the canopy as it is now, in ASCII.
import ./canopy { Point }
import ./troop { Troop }

const max_rows = 14  // When branches sag further than this shows, the picture is squeezed.

// Players know the holds as a, b, c and so on.
pub fn hold_name(hold: Size) -> Char { Char(u8(hold) + 'a') }

// The character that stands for each seat's gibbon. The first to join with an initial keeps it.
pub fn marks(names: [Text]) -> List<u8> {
  // Every gibbon has a mark, and no two look alike.
  claim result.size == names.size
  claim every seat in 0..result.size { not result[..seat].has(result[seat]) }

  var chosen = names.map(name => initial(name))
  for seat, name in names {
    if chosen[..seat].has(chosen[seat]) { chosen[seat] = spare_mark(name, chosen) }
  }

  chosen
}

fn spare_mark(name: Str, taken: [u8]) -> u8 {
  choices = "{name.upper_ascii()}ABCDEFGHIJKLMNOPQRSTUVWXYZ"
  choices.bytes.first_where(mark => mark.is_letter() and not taken.has(mark))
    else panic("a family is smaller than the alphabet")
}

pub fn initial(name: Str) -> u8 { name.upper_ascii()[0] }

data Cell { row: Int, column: Int }
type Canvas { rows: List<List<u8>> }

fn Canvas.put(edit self, cell: Cell, mark: u8) {
  @rows.grow_to(cell.row + 1, [])
  @rows[cell.row].grow_to(cell.column + 1, ' ')
  @rows[cell.row][cell.column] = mark
}

// Marks the cells between `from` and `to`.
fn Canvas.join(edit self, from: Cell, to: Cell) {
  down = to.row - from.row
  right = to.column - from.column
  mark: u8 = if right == 0 {
    '|'
  } else if down == 0 {
    '-'
  } else if down * right > 0 {
    '\\'
  } else {
    '/'
  }

  steps = max(down.abs(), right.abs())
  for step in 1..steps {
    row = from.row + (2 * down * step + steps).floor_div(2 * steps)
    column = from.column + (2 * right * step + steps).floor_div(2 * steps)
    @put(Cell { row, column }, if row == from.row { '-' } else { mark })
  }
}

// Each gibbon is drawn under its hold, as the capital of its name, with * for the infant.
pub fn draw(family: Troop, names: [Text]) -> Text {
  claim terminates

  holds = family.trees.holds
  cells = place(List.filled_by(holds.size, hold => family.position(hold)))
  seat_marks = marks(names)
  figures = arrange(cells, List.filled_by(holds.size, hold => crowd_on(family, seat_marks, hold)))
  ground = highest(cells.map(cell => cell.row + 1) + figures.map(figure => figure.cell.row)) + 1
  var canvas = Canvas { rows: [] }
  for at, hold in holds {
    base = if hold.parent is some(parent) {
      cells[parent]
    } else {
      Cell { ..cells[at], row: ground }
    }

    canvas.join(base, cells[at])
  }

  for figure in figures { canvas.put(figure.cell, figure.mark) }
  for at, cell in cells { canvas.put(cell, u8(Int(hold_name(at)))) }
  canvas.rows.map(row => row.utf8_lossy()).join("\n")
}

// A gibbon or the infant, as it's drawn.
data Figure { hold: Size, cell: Cell, mark: u8 }

// Puts each hold's crowd in a row under it. If any row would mislead, all the crowds go in columns,
// so that no row can cross a column and seem to be part of it.
fn arrange(holds: [Cell], crowds: [List<u8>]) -> List<Figure> {
  claim is_clear(result, holds)

  var rows = List<Figure>()
  for hold, under in holds {
    for offset, mark in crowds[hold] {
      cell = Cell { row: under.row + 1, column: under.column + offset }
      rows.push(Figure { hold, cell, mark })
    }
  }

  if is_readable(rows, holds) { rows } else { in_columns(holds, crowds) }
}

fn in_columns(holds: [Cell], crowds: [List<u8>]) -> List<Figure> {
  claim terminates
  claim is_clear(result, holds)

  var figures = List<Figure>()
  for hold in List.filled_by(holds.size, hold => Size(hold)).sorted_by(hold => holds[hold].row) {
    invariant is_clear(figures, holds)

    add_column(edit figures, holds, hold, crowds[hold])
  }

  figures
}

// A crowd begins as near to its hold as it can, which may be below the crowd in the next column.
fn add_column(edit figures: List<Figure>, holds: [Cell], hold: Size, crowd: [u8]) {
  proved require is_clear(figures, holds)
  claim terminates
  claim is_clear(figures, holds)

  // The search ends, because a column that's below everything else is in nothing's way.
  spec floor = max(lowest_row(holds), lowest_row(figures.map(figure => figure.cell))) + 2
  first = figures.size
  var top = holds[hold]
  loop {
    invariant figures == old figures
    decreases floor - top.row

    top.row += 1
    figures.append(column_at(top, hold, crowd))
    if is_readable(figures, holds) { return }
    figures.truncate(first)
  }
}

fn column_at(top: Cell, hold: Size, crowd: [u8]) -> List<Figure> {
  List.filled_by(crowd.size, at => Figure {
    hold,
    cell: Cell { ..top, row: top.row + at },
    mark: crowd[at],
  })
}

spec fn lowest_row(cells: [Cell]) -> Int {
  claim every cell in cells { cell.row <= result }

  last = cells.last() else return 0
  max(last.row, lowest_row(cells[..cells.size - 1]))
}

// No figure is behind a hold's letter or runs into another hold's crowd, and no gibbon is right
// under the letter of another hold.
spec fn is_clear(figures: [Figure], holds: [Cell]) -> Bool {
  every figure in figures {
    (every letter in holds { is_clear_of_letter(figure, letter, holds) })
      and every other in figures {
        other.hold == figure.hold or are_apart(figure.cell, other.cell)
      }
  }
}

spec fn is_clear_of_letter(figure: Figure, letter: Cell, holds: [Cell]) -> Bool {
  is_right_under = figure.cell.column == letter.column and figure.cell.row == letter.row + 1
  figure.cell != letter
    and if is_right_under { holds.get(figure.hold) == letter or figure.mark == '*' }
}

spec fn are_apart(one: Cell, other: Cell) -> Bool {
  one.row != other.row or (one.column - other.column).abs() >= 2
}

fn is_readable(figures: [Figure], holds: [Cell]) -> Bool {
  claim result == is_clear(figures, holds)

  figures.all(figure => {
    Cell { row, column } = figure.cell
    above = Cell { row: row - 1, column }
    is_under_another = figure.mark != '*' and holds.has(above) and holds.get(figure.hold) != above
    runs_into_another = figures.any(other => {
      other.hold != figure.hold
        and other.cell.row == row
        and (other.cell.column - column).abs() <= 1
    })

    not (holds.has(figure.cell) or runs_into_another or is_under_another)
  })
}

// A character is about twice as tall as it's wide, so a row covers at least two units of height.
fn place(points: [Point]) -> List<Cell> {
  top = highest(points.map(point => point.y))
  row_height = max(2, highest(points.map(point => top - point.y)).ceil_div(max_rows))
  points.map(point => Cell { row: (top - point.y) / row_height, column: point.x })
}

fn highest(numbers: [Int]) -> Int { numbers.max() else panic("a canopy has holds") }

fn crowd_on(family: Troop, seat_marks: [u8], hold: Size) -> List<u8> {
  var crowd = List<u8>()
  for seat, gibbon in family.gibbons {
    if gibbon.hold != hold { continue }
    crowd.push(seat_marks[seat])
    if family.infant == :held_by(seat) { crowd.push('*') }
  }

  crowd
}

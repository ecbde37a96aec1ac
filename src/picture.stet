// Draws the canopy as it is now, in ASCII.
import ./canopy { Point }
import ./troop { Troop }

const max_rows = 14  // When branches sag further than this shows, the picture is squeezed.

// Players know the holds as a, b, c and so on.
pub fn hold_name(hold: Size) -> Char { Char(u8(hold) + 'a') }

data Cell { row: Int, column: Int }
type Canvas { rows: List<List<u8>> }

fn Canvas.put(edit self, cell: Cell, mark: u8) {
  @rows.grow_to(cell.row + 1, [])
  @rows[cell.row].grow_to(cell.column + 1, ' ')
  @rows[cell.row][cell.column] = mark
}

// Marks the cells between `from` and `to`.
fn Canvas.join(edit self, from: Cell, to: Cell) {
  down = to.row - from.row
  right = to.column - from.column
  mark: u8 = if right == 0 {
    '|'
  } else if down == 0 {
    '-'
  } else if down * right > 0 {
    '\\'
  } else {
    '/'
  }

  steps = max(down.abs(), right.abs())
  for step in 1..steps {
    row = from.row + (2 * down * step + steps).floor_div(2 * steps)
    column = from.column + (2 * right * step + steps).floor_div(2 * steps)
    @put(Cell { row, column }, if row == from.row { '-' } else { mark })
  }
}

// Each gibbon is drawn under its hold, as the capital of its name, with * for the infant.
pub fn draw(family: Troop, names: [Text]) -> Text {
  holds = family.trees.holds
  cells = place(List.filled_by(holds.size, hold => family.position(hold)))
  ground = highest(cells.map(cell => cell.row)) + 2
  var canvas = Canvas { rows: [] }
  for at, hold in holds {
    base = if hold.parent is some(parent) {
      cells[parent]
    } else {
      Cell { ..cells[at], row: ground }
    }

    canvas.join(base, cells[at])
  }

  for at, cell in cells {
    for offset, mark in initials(family, names, at) {
      canvas.put(Cell { row: cell.row + 1, column: cell.column + offset }, mark)
    }
  }

  for at, cell in cells { canvas.put(cell, u8(Int(hold_name(at)))) }
  canvas.rows.map(row => row.utf8_lossy()).join("\n")
}

// A character is about twice as tall as it's wide, so a row covers at least two units of height.
fn place(points: [Point]) -> List<Cell> {
  top = highest(points.map(point => point.y))
  row_height = max(2, highest(points.map(point => top - point.y)).ceil_div(max_rows))
  points.map(point => Cell { row: (top - point.y) / row_height, column: point.x })
}

fn highest(numbers: [Int]) -> Int { numbers.max() else panic("a canopy has holds") }

fn initials(family: Troop, names: [Text], hold: Size) -> List<u8> {
  var marks = List<u8>()
  for seat, gibbon in family.gibbons {
    if gibbon.hold != hold { continue }
    marks.push(names[seat].upper_ascii()[0])
    if family.infant == :held_by(seat) { marks.push('*') }
  }

  marks
}

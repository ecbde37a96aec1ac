// The terms that the picture's claims use.
part of picture

spec fn Canvas.at(self, cell: Cell) -> u8 { @rows.get(cell.row)?.get(cell.column) else ' ' }

spec fn Painting.shows(self, hold: Size, mark: u8) -> Bool {
  any cell: Cell { @canvas.at(cell) == mark and hangs_from(cell, @holds, hold) }
}

// Whether a cell is in the row that begins right under a hold's letter, or in the column under it.
spec fn hangs_from(cell: Cell, holds: [Cell], hold: Size) -> Bool {
  letter = holds.get(hold) else return false
  (cell.row == letter.row + 1 and cell.column >= letter.column)
    or (cell.row > letter.row and cell.column == letter.column)
}

// One hold's letter is left of another's just when that hold is less far along.
spec fn is_in_order(troop: Troop, holds: [Cell]) -> Bool {
  every one, left in holds {
    every other, right in holds {
      (left.column < right.column)
        == (rulebook.distance(troop, one) < rulebook.distance(troop, other))
    }
  }
}

spec fn never_overlap(figures: [Figure]) -> Bool {
  every one in figures {
    every other in figures {
      if one.cell == other.cell { one.mark == other.mark }
    }
  }
}

spec fn has_crowd(figures: [Figure], hold: Size, crowd: [u8]) -> Bool {
  every mark in crowd {
    any figure in figures { figure.hold == hold and figure.mark == mark }
  }
}

// Each figure is one of its hold's crowd, is under that hold, and hides no other of that crowd.
spec fn are_placed(figures: [Figure], holds: [Cell], crowds: [List<u8>]) -> Bool {
  every one in figures {
    crowds.get(one.hold) is some(crowd)
      and crowd.has(one.mark)
      and hangs_from(one.cell, holds, one.hold)
      and every other in figures {
        if one.hold == other.hold and one.cell == other.cell { one.mark == other.mark }
      }
  }
}

spec fn lowest_row(cells: [Cell]) -> Int {
  claim every cell in cells { cell.row <= result }

  last = cells.last() else return 0
  max(last.row, lowest_row(cells[..cells.size - 1]))
}

// No figure is behind a hold's letter or right under another hold's, and none is beside, above or
// below a figure of another hold.
spec fn is_clear(figures: [Figure], holds: [Cell]) -> Bool {
  every figure in figures {
    (every letter in holds { is_clear_of_letter(figure, letter, holds) })
      and every other in figures {
        other.hold == figure.hold or are_apart(figure.cell, other.cell)
      }
  }
}

spec fn is_clear_of_letter(figure: Figure, letter: Cell, holds: [Cell]) -> Bool {
  is_right_under = figure.cell.column == letter.column and figure.cell.row == letter.row + 1
  figure.cell != letter and if is_right_under { holds.get(figure.hold) == letter }
}

spec fn are_apart(one: Cell, other: Cell) -> Bool {
  (one.row - other.row).abs() + (one.column - other.column).abs() >= 2
}

// Whether this mark stands for a gibbon that's on this hold, or for the infant that one is holding.
spec fn is_on(troop: Troop, seat_marks: [u8], hold: Size, mark: u8) -> Bool {
  any seat, gibbon in troop.gibbons {
    gibbon.hold == hold
      and (seat_marks.get(seat) == mark or (mark == '*' and rulebook.has_infant(troop, seat)))
  }
}

spec fn is_scenery(mark: u8) -> Bool { mark is ' ' | '|' | '-' | '/' | '\\' }

spec fn Canvas.has_only_scenery(self) -> Bool {
  every cell: Cell { is_scenery(@at(cell)) }
}

proof fn crowds_are_shown(painting: Painting, figures: [Figure], crowds: [List<u8>]) {
  require every figure in figures {
    painting.canvas.at(figure.cell) == figure.mark
      and hangs_from(figure.cell, painting.holds, figure.hold)
  }

  require every hold, crowd in crowds { has_crowd(figures, hold, crowd) }
  claim every hold, crowd in crowds {
    every mark in crowd { painting.shows(hold, mark) }
  }
}

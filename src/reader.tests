// Reads a picture as a player does, from its characters alone.

pub data Misleading { reason: Text }

fn is_hold(char: u8) -> Bool { char is 'a'..='z' }

fn is_gibbon(char: u8) -> Bool { char is 'A'..='Z' | '0'..='9' }

fn is_figure(char: u8) -> Bool { is_gibbon(char) or char == '*' }

fn char_at(lines: [Str], row: Int, column: Int) -> u8 { lines.get(row)?.get(column) else ' ' }

// The letters of the holds that can be seen, in alphabetical order.
pub fn holds(picture: Str) -> Text {
  picture.bytes.filter(char => is_hold(char)).sorted().utf8_lossy()
}

// The column of each hold's letter.
pub fn columns(picture: Str) -> Map<u8, Int> {
  var found = Map<u8, Int>()
  for line in picture.lines() {
    for column, char in line.bytes {
      if is_hold(char) { found[char] = column }
    }
  }

  found
}

// The letters of the holds, from left to right. No two may be in one column.
pub fn left_to_right(picture: Str) -> Text {
  found = columns(picture)
  if Set.of(found.values()).size < found.size { fail Misleading { reason: "holds share a column" } }
  found.entry_list().sorted_by(entry => entry.value).map(entry => entry.key).utf8_lossy()
}

pub fn width(picture: Str) -> Int { picture.lines().map(line => line.size).max() else 0 }

// Who seems to be on each hold, as in ["a: D", "b: A*BC"]. The * follows its holder.
pub fn crowds(picture: Str) -> List<Text> {
  lines = picture.lines()
  var found = Map<u8, List<u8>>()
  for row, line in lines {
    for column, char in line.bytes {
      if not is_figure(char) { continue }
      hold = hold_of(lines, row, column)
      above = char_at(lines, row - 1, column)
      hold_above = if is_figure(above) { hold_of(lines, row - 1, column) } else { above }
      if is_hold(hold_above) and hold_above != hold {
        fail Misleading { reason: "{Char(char)} is right under {Char(above)}" }
      }

      if char == '*' and not is_gibbon(char_at(lines, row, column - 1)) and not is_gibbon(above) {
        fail Misleading { reason: "nobody has the infant" }
      }

      found.get_or_insert(hold, []).push(char)
    }
  }

  found.map((hold, crowd) => "{Char(hold)}: {crowd.utf8_lossy()}").sorted()
}

// An unbroken row of gibbons is on the hold above its start, so two that touch are read as one.
fn hold_of(lines: [Str], row: Int, column: Int) -> u8 {
  var start = column
  while is_figure(char_at(lines, row, start - 1)) { start -= 1 }
  for higher in reverse 0..row {
    char = char_at(lines, higher, start)
    if is_hold(char) { return char }
  }

  fail Misleading { reason: "{Char(lines[row][column])} is under no hold" }
}

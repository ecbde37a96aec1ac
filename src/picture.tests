import random
import ./game
import ./reader
import ./sample { far_twig, two_trees }
import ./troop { FamilySize, Pull, Style }
import ./wander

const names: List<Text> = ["ann", "bo", "cy", "di", "7up"]
const all_holds = "abcdefghijklmnopqrstuv"

test "a branch is drawn bent under a hanging gibbon" {
  var troop = Troop(two_trees(), 2)
  troop.leap(1, :swing, far_twig, 99)
  troop.set_pull(1, 2)
  expect draw(troop, ["ann", "bo"]).lines() == [
    `      c`,
    `    //`,
    `  /b-`,
    `a-   \d             -e`,
    `A*                f/ |`,
    `|               //   |`,
    `|              g     |`,
    `|              B     |`,
  ]
}

test "every hold can be seen, however the family piles up" (seed: Int, places: [(u8, Pull); 4]) {
  var troop = copy game.deal(seed, 5).troop
  for at, (hold, pull) in places {
    if hold % 22 != 0 { troop.leap(at + 1, :swing, hold % 22, 999) }
    troop.set_pull(at + 1, pull)
  }

  drawn = draw(troop, ["ann", "bo", "cy", "di", "ed"])
  expect reader.holds(drawn) == all_holds
  expect reader.holds(drawn.lines().first_items(max_rows + 1).join("\n")) == all_holds
  expect drawn.lines().size <= max_rows + 1 + "A*BCDE".size
}

test "a twig that sags to the height of a lower tier doesn't hide it" {
  var troop = copy game.deal(0, 5).troop
  troop.leap(1, :swing, each(5..=7), 999)
  troop.set_pull(1, 1)
  drawn = draw(troop, ["ann", "bo", "cy", "di", "ed"])
  expect "fgh".bytes.all(letter => drawn.bytes.has(letter))
}

fn left_to_right(troop: Troop) -> List<Size> {
  List.filled_by(all_holds.size, hold => Size(hold)).sorted_by(hold => troop.position(hold).x)
}

// A family gathered on four holds that are next to each other in the picture.
type Neighbor = u8 where it < 4
data Huddle { seed: Int, size: FamilySize, round: u8, holder: u8, places: [(Neighbor, Pull); 5] }

// The same huddle at each point of the canopy, from left to right.
fn Huddle.everywhere(self) -> List<Troop> {
  var fresh = copy game.deal(@seed, @size).troop
  for _ in 0..Int(@round) % game.last_round { fresh.widen_gaps() }
  in_line = left_to_right(fresh)
  holder = Int(@holder) % @size
  fresh.leap(holder, :carry, 1, 999)

  List.filled_by(in_line.size - 3, first => {
    var troop = copy fresh
    for seat in 0..@size {
      (neighbor, pull) = @places[seat]
      to = in_line[first + Int(neighbor)]
      style: Style = if seat == holder { :carry } else { :swing }
      if to != troop.gibbons[seat].hold { troop.leap(seat, style, to, 999) }
      troop.set_pull(seat, pull)
    }

    troop
  })
}

fn really_on(troop: Troop, hold: Size) -> Text {
  var crowd = ""
  for seat, gibbon in troop.gibbons {
    if gibbon.hold != hold { continue }
    crowd += "ABCD7"[seat..seat + 1]
    if troop.infant == :held_by(seat) { crowd += "*" }
  }

  crowd
}

fn true_crowds(troop: Troop) -> List<Text> {
  taken = Set.of(troop.gibbons.map(gibbon => gibbon.hold)).keys().sorted()
  taken.map(hold => "{hold_name(hold)}: {really_on(troop, hold)}")
}

fn expect_readable(troop: Troop) {
  drawn = draw(troop, names[..troop.gibbons.size])
  expect reader.holds(drawn) == all_holds
  expect reader.crowds(drawn) == true_crowds(troop)
  expect reader.left_to_right(drawn)
    == left_to_right(troop).map(hold => all_holds[hold]).utf8_lossy()

  // It's at full size, unless it had to be narrowed, and then by no more than it takes to fit.
  width = reader.width(drawn)
  is_full_size =
    reader.columns(drawn).all((letter, column) => column == troop.position(letter - 'a').x)
  expect width == 80 or (width < 80 and is_full_size)
}

test "the widest canopy fits in every round, however many are home or nearly there" {
  // This seed was found by a search. All of its limbs and gaps are as long as they can be.
  var troop = copy game.deal(236, 5).troop
  home = troop.trees.home
  expect troop.position(home).x == 3 * (7 + 8 + 7)

  for _ in 0..each(0..game.last_round) { troop.widen_gaps() }
  across = each(0..=5)
  nearby = home + each(1..=3)
  for seat in reverse 0..5 {
    troop.leap(
      seat,
      if seat == 0 { :carry } else { :swing },
      if seat < 5 - across { nearby } else { home },
      999,
    )
  }

  expect_readable(troop)
}

test "a player reads from the picture just where everyone is" (huddle: Huddle) {
  for troop in huddle.everywhere() { expect_readable(troop) }
}

test "a family that's spread over any stretch of the canopy can be read too" (
  seed: Int,
  size: FamilySize,
) {
  var rng = random.stream(seed, 1)
  for width in 1..=all_holds.size {
    var troop = copy game.deal(seed, size).troop
    for _ in 0..rng.below(game.last_round) { troop.widen_gaps() }
    stretch = left_to_right(troop)[rng.between(0, all_holds.size - width)..][..width]
    holder = rng.below(size)
    troop.leap(holder, :carry, 1, 999)
    for seat in 0..size {
      to = stretch[rng.below(width)]
      style: Style = if seat == holder { :carry } else { :swing }
      if to != troop.gibbons[seat].hold { troop.leap(seat, style, to, 999) }
      troop.set_pull(seat, Pull(rng.between(0, 4)))
    }

    expect_readable(troop)
  }
}

test "the picture can be read at every turn of a game" (seed: Int, size: FamilySize) {
  set_time_limit(120s)
  for (state, _) in wander.turns(seed, size) { expect_readable(state.troop) }
}

// Keeps a picture's holds, and writes each crowd in a row right under its hold, come what may.
fn redrawn_in_rows(drawn: Str, troop: Troop) -> Text {
  var canvas = Canvas { rows: [] }
  for row, line in drawn.lines() {
    for column, char in line.bytes {
      if char is not 'a'..='z' { continue }
      canvas.put(Cell { row, column }, char)
      for offset, mark in really_on(troop, Int(char - 'a')).bytes {
        canvas.put(Cell { row: row + 1, column: column + offset }, mark)
      }
    }
  }

  canvas.rows.map(row => row.utf8_lossy()).join("\n")
}

fn without_branches(drawn: Str) -> List<Text> {
  bare = drawn.bytes.map(char => if `|-/\`.has(char) { u8(' ') } else { char }).utf8_lossy()
  bare.trim_end().lines().map(line => "{line.trim_end()}")
}

test "crowds are drawn in rows whenever that can be read" (huddle: Huddle) {
  for troop in huddle.everywhere() {
    drawn = draw(troop, names[..huddle.size])
    in_rows = redrawn_in_rows(drawn, troop)
    crowds = reader.crowds(in_rows) catch _ { continue }
    if crowds == true_crowds(troop) and reader.holds(in_rows) == all_holds {
      expect without_branches(drawn) == without_branches(in_rows)
      expect drawn.lines().size <= max_rows + 2
    }
  }
}

test "crowds on holds that are side by side don't touch" {
  var troop = copy game.deal(0, 3).troop
  troop.leap(0, :carry, 7, 999)
  troop.leap(1, :swing, 5, 999)
  troop.set_pull(1, 2)
  troop.leap(2, :swing, 7, 999)
  expect draw(troop, names[..3]).lines() == [
    `       d                     o\         /r`,
    `      /                /k      --n   q--      v\`,
    `  b--c              j--           \ /           --u`,
    ` /                 /          m----l----p          \`,
    `a               g-e----i           |           t----s`,
    `|             /// |                |                |`,
    `|           hf/   |                |                |`,
    `|            B    |                |                |`,
    `|           A     |                |                |`,
    `|           *     |                |                |`,
    `|           C     |                |                |`,
  ]
}

test "a digit can be kept as a mark, but a new mark is always a letter" {
  expect marks(["7up", "72b", "77", "amy", "a1"]).utf8_lossy() == "7BCAD"
}

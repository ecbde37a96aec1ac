// Where the gibbons and the infant are in the canopy, and which leaps they can make. A gibbon is
// referred to by its seat, which counts from 0.
import ./canopy { Canopy, Point, Weight, reach_needed, start }
import ./rulebook

pub const adult_weight = 2
pub const infant_weight = 1

pub type FamilySize = Int where 2 <= it <= 5
pub type Pull = u8 where it <= 4

// `pull` is the extra weight of a gibbon that's hanging, and 0 for any other.
pub data Gibbon { hold: Size, pull: Pull = 0 }

pub type Infant = held_by(Size) | across
pub type Style = swing | carry

pub type Obstacle =
  | no_such_hold
  | already_there
  | holding_infant
  | infant_elsewhere
  | too_far(needed: Int, reach: Int)

pub type Troop {
  pub readonly trees: Canopy,
  pub readonly widening: Int = 0,
  pub readonly gibbons: List<Gibbon>,
  pub readonly infant: Infant,
}
  // Until the infant is across, it's with one of the adults, who hasn't gone home without it.
  claim if @infant is :held_by(seat) { seat < @gibbons.size and @gibbons[seat].hold != @trees.home }
  claim every gibbon in @gibbons { gibbon.hold < @trees.holds.size }

pub fn Troop.new(take trees: Canopy, size: FamilySize) -> Troop {
  Troop { trees, gibbons: List.filled(size, Gibbon { hold: start }), infant: :held_by(0) }
}

pub fn Troop.is_across(self, seat: Size) -> Bool { @gibbons[seat].hold == @trees.home }

// The seats that aren't across yet.
pub fn Troop.seats_not_across(self) -> List<Size> {
  claim rulebook.is_whole_order(self, result) and result.is_sorted()

  List.filled_by(@gibbons.size, seat => Size(seat)).filter(seat => not @is_across(seat))
}

pub fn Troop.is_everyone_across(self) -> Bool {
  claim result == every seat in 0..@gibbons.size { not rulebook.is_crossing(self, seat) }
  claim if result { @infant is :across }

  @gibbons.all(gibbon => gibbon.hold == @trees.home)
}

fn Troop.weights(self) -> List<Weight> {
  // Each gibbon weighs on the hold where it is now, and on no other.
  claim result.size == @gibbons.size
  claim every seat in 0..result.size { result[seat].hold == @gibbons[seat].hold }
  claim every seat in 0..result.size { result[seat].amount == rulebook.weight(self, seat) }

  List.filled_by(@gibbons.size, seat => {
    Gibbon { hold, pull } = @gibbons[seat]
    burden: u8 = if @infant is :held_by(holder) and holder == seat { infant_weight } else { 0 }
    Weight { hold, amount: adult_weight + pull + burden }
  })
}

pub fn Troop.sag(self, hold: Size) -> Int {
  claim result == rulebook.sag(self, hold)

  @trees.sag(hold, @weights())
}

pub fn Troop.position(self, hold: Size) -> Point {
  claim result.x == rulebook.distance(self, hold) and result.y == rulebook.height(self, hold)

  @trees.position(hold, @weights(), @widening)
}

// The reach that a gibbon needs to get to a hold, with its weight still where it takes off.
// Going along a branch needs none, or a heavy enough load would trap everyone on it for good.
pub fn Troop.needed(self, seat: Size, to: Size) -> Int {
  claim result == rulebook.need(self, @gibbons[seat].hold, to)

  from = @gibbons[seat].hold
  if @trees.are_joined(from, to) { 0 } else { reach_needed(@position(from), @position(to)) }
}

// Why a gibbon can't make a leap, or none if it can. To carry the infant, it has to hold it already
// or share a hold with the adult who does.
pub fn Troop.obstacle(self, seat: Size, style: Style, to: Size, reach: Int) -> Obstacle? {
  claim (result is none) == rulebook.can_leap(self, seat, style, to, reach)
  claim if result is some(:too_far(told_need, told_reach)) {
    told_need == rulebook.need(self, @gibbons[seat].hold, to) and told_reach == reach
  }

  from = @gibbons[seat].hold
  if to >= @trees.holds.size { return :no_such_hold }
  if to == from { return :already_there }
  match style {
    :swing => if @infant == :held_by(seat) { return :holding_infant }
    :carry => {
      :held_by(holder) = @infant else return :infant_elsewhere
      if @gibbons[holder].hold != from { return :infant_elsewhere }
    }
  }

  needed = @needed(seat, to)
  if needed > reach { :too_far(needed, reach) } else { none }
}

pub fn Troop.leap(edit self, seat: Size, style: Style, to: Size, reach: Int) {
  require seat < @gibbons.size
  spec before = old self
  spec from = before.gibbons[seat].hold

  // The leap is judged from where the branches were at takeoff.
  claim succeeds == rulebook.can_leap(before, seat, style, to, reach)
  claim if fails { identical(self, before) }

  // It moves this gibbon, with the infant if it's a carry, and nothing else.
  claim if succeeds {
    @gibbons == before.gibbons.with_item_at(seat, Gibbon { hold: to })
      and @infant == rulebook.infant_after(before, seat, style, to)
      and @trees == before.trees
      and @widening == before.widening
  }

  // The infant only changes hands on one hold, and only gets across in an adult's arms.
  claim if @infant != before.infant {
    style is :carry
      and before.infant is :held_by(holder)
      and before.gibbons[holder].hold == from
      and @infant == if to == @trees.home { Infant.across } else { Infant.held_by(seat) }
  }

  if @obstacle(seat, style, to, reach) is some(obstacle) { fail obstacle }
  @gibbons[seat] = Gibbon { hold: to }
  if style is :carry {
    @infant = if to == @trees.home { :across } else { :held_by(seat) }
  }
}

// The troop as it would be with this gibbon ready to take off from `hold`, however it got there.
pub fn Troop.imagine(self, seat: Size, hold: Size, takes_infant: Bool) -> Troop {
  require seat < @gibbons.size and hold < @trees.holds.size and hold != @trees.home

  // It has stopped hanging, and may have taken the infant. Everything else is as it is now.
  claim result.gibbons == @gibbons.with_item_at(seat, Gibbon { hold })
  claim result.infant == @infant or (takes_infant and result.infant == :held_by(seat))
  claim result.trees == @trees and result.widening == @widening

  var moved = copy self
  moved.gibbons[seat] = Gibbon { hold }
  if takes_infant and @infant is :held_by(_) { moved.infant = :held_by(seat) }
  moved
}

pub fn Troop.set_pull(edit self, seat: Size, pull: Pull) { @gibbons[seat].pull = pull }

pub fn Troop.widen_gaps(edit self) { @widening += 1 }

// However far its branch has sagged, a gibbon can go back along it, and keep the infant if it has
// it.
pub proof fn nobody_is_trapped(troop: Troop, seat: Size, back: Size) {
  require seat < troop.gibbons.size and troop.trees.parent(troop.gibbons[seat].hold) == back

  spec style = if rulebook.has_infant(troop, seat) { Style.carry } else { Style.swing }
  claim troop.obstacle(seat, style, back, reach: 0) is none
}

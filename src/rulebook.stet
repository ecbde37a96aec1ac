// The rules as players are told them, for claims to use. Nothing here calls the game's code or
// reads its constants, so a slip in those can't change a rule along with it. Keep it that way.
import ./canopy { Canopy }
import ./troop { Troop }

// The branches that lead from a hold's trunk out to it, each named by the hold at its end.
pub spec fn branches_to(trees: Canopy, hold: Int) -> [Int] {
  claim every branch in result { branch <= hold }
  decreases max(hold, 0)

  parent = trees.holds.get(hold)?.parent else return []
  branches_to(trees, parent) + [hold]
}

// How many branches support both `hold` and `other`.
pub spec fn shared_branches(trees: Canopy, hold: Int, other: Int) -> Int {
  claim result >= 0

  branches_to(trees, hold).count(branch => branches_to(trees, other).has(branch))
}

pub spec fn has_infant(family: Troop, seat: Int) -> Bool {
  family.infant is :held_by(holder) and holder == seat
}

// An adult weighs 2 and the infant 1, and a hang adds its card.
pub spec fn weight(family: Troop, seat: Int) -> Int {
  gibbon = family.gibbons.get(seat) else return 0
  2 + Int(gibbon.pull) + if has_infant(family, seat) { 1 } else { 0 }
}

// Each gibbon lowers a hold by its weight, once for each branch that supports them both.
pub spec fn sag(family: Troop, hold: Int) -> Int {
  range_list(0, family.gibbons.size).sum(seat => {
    weight(family, seat) * shared_branches(family.trees, hold, family.gibbons[seat].hold)
  })
}

// Grows a canopy at random: a row of trees, with a limb reaching into each gap from either side.
import random { Rng }
import ./canopy { Canopy, Hold, Point }

const gap_count = 3

// One branch of a limb. `out` and `up` place its end, measured from the trunk. `parent` is an
// earlier branch of the same limb, or none for the trunk.
data Branch { out: Int, up: Int, parent: Size? = none }

// Each branch ends further out than the one before, so no sag can make two holds coincide.
const limbs: List<List<Branch>> = [
  // A fork, whose twigs pull each other down.
  [
    Branch { out: 3, up: 2 },
    Branch { out: 5, up: 6, parent: 0 },
    Branch { out: 7, up: 2, parent: 0 },
  ],
  // A whip, whose tip is high but bends the most.
  [
    Branch { out: 2, up: 4 },
    Branch { out: 5, up: 4, parent: 0 },
    Branch { out: 7, up: 8, parent: 1 },
  ],
  // Two tiers, which bend separately.
  [Branch { out: 5, up: 0 }, Branch { out: 2, up: 4 }, Branch { out: 6, up: 6, parent: 1 }],
]

// A larger family has more weight to bend branches with, so it gets wider gaps.
pub fn grow(edit rng: Rng, family_size: Int) -> Canopy {
  var holds: List<Hold> = [Hold { tree: 0, at_rest: Point { x: 0, y: 0 }, parent: none }]
  var trunk: Size = 0
  for tree in 1..=gap_count {
    near_limb = limbs[rng.below(limbs.size)]
    far_limb = limbs[rng.below(limbs.size)]
    gap = family_size + rng.between(2, 3)
    x = holds[trunk].at_rest.x + length(near_limb) + gap + length(far_limb)
    add_limb(edit holds, trunk, near_limb, 1)

    trunk = holds.size
    holds.push(Hold { tree, at_rest: Point { x, y: 2 * rng.below(2) }, parent: none })
    add_limb(edit holds, trunk, far_limb, -1)
  }

  Canopy { holds, home: trunk }
}

fn length(limb: [Branch]) -> Int { limb[limb.size - 1].out }

fn add_limb(edit holds: List<Hold>, trunk: Size, limb: [Branch], direction: Int) {
  Hold { tree, at_rest: root, .. } = holds[trunk]
  first = holds.size
  for branch in limb {
    at_rest = Point { x: root.x + direction * branch.out, y: root.y + branch.up }
    parent = if branch.parent is some(earlier) { first + earlier } else { trunk }
    holds.push(Hold { tree, at_rest, parent })
  }
}

// The trees, how they bend under weight, and how far it is from one hold to another.
//
// A canopy only says where its holds are at rest. Sag is worked out from the weights whenever it's
// needed and is never stored, so it can't outlast the weight that caused it.
import ./rulebook { branches_to, shared_branches }

// x runs the way that the family is going, and y is height.
pub data Point { x: Int, y: Int }

// A hold is a trunk, which has no parent and never bends, or the end of a branch that grows from
// its parent. Holds are referred to by their positions in the canopy, and trees count from 0.
pub data Hold { tree: Int, at_rest: Point, parent: Size? }

pub data Weight { hold: Size, amount: u8 }

// The family begins on the hold `start`, and a gibbon is across once it's on `home`.
pub data Canopy { holds: List<Hold>, home: Size }
  where start < home < holds.size and every at in 0..holds.size {
    if holds[at].parent is some(parent) { parent < at }
  }

pub const start = 0

pub fn Canopy.parent(self, hold: Size) -> Size? {
  claim if result is some(parent) { parent < hold }

  (try @holds.get(hold)).parent
}

// Whether these are the two ends of one branch.
pub fn Canopy.are_joined(self, one: Size, other: Size) -> Bool {
  @parent(one) == other or @parent(other) == one
}

// Whether `hold` is the end of `branch`, or grows from it.
fn Canopy.supports(self, branch: Size, hold: Size) -> Bool {
  claim if @parent(branch) is not none { result == branches_to(self, hold).has(branch) }
  decreases hold

  // allow(deep-input): the server grows its own canopies, whose limbs are a few branches long.
  hold == branch or (@parent(hold) is some(parent) and @supports(branch, parent))
}

// All the weight that hangs on a branch or beyond it.
fn Canopy.load(self, branch: Size, weights: [Weight]) -> Int {
  weights.sum(weight => if @supports(branch, weight.hold) { Int(weight.amount) } else { 0 })
}

// How far a hold is below its place at rest. Its branch dips by its load, and also goes down with
// the branch that it grows from.
pub fn Canopy.sag(self, hold: Size, weights: [Weight]) -> Int {
  // Each weight lowers a hold once for each branch that they share, and nothing else lowers it.
  claim result == weights.sum(weight => weight.amount * shared_branches(self, hold, weight.hold))
  decreases hold

  parent = @parent(hold) else return 0

  // allow(deep-input): the server grows its own canopies, whose limbs are a few branches long.
  @sag(parent, weights) + @load(hold, weights)
}

// Where a hold is under these weights, once every gap has grown by `widening`.
pub fn Canopy.position(self, hold: Size, weights: [Weight], widening: Int) -> Point {
  Hold { tree, at_rest, .. } = @holds[hold]
  Point { x: at_rest.x + tree * widening, y: at_rest.y - @sag(hold, weights) }
}

// The reach that a leap needs: the distance across, plus any climb or less any drop. A drop saves
// half of the distance at most, or a deep enough bend would let a gibbon skip whole trees.
pub fn reach_needed(from: Point, to: Point) -> Int {
  across = (to.x - from.x).abs()
  max(across + to.y - from.y, across.ceil_div(2))
}

// A branch springs all the way back when the last weight leaves.
pub proof fn no_weight_no_sag(canopy: Canopy, hold: Size) { claim canopy.sag(hold, []) == 0 }

// No weight is overlooked: whatever grows from a branch dips by at least that branch's load.
pub proof fn a_branch_takes_its_twigs_down(
  canopy: Canopy,
  branch: Size,
  twig: Size,
  weights: [Weight],
) {
  require canopy.parent(branch) is not none and canopy.supports(branch, twig)
  claim canopy.sag(twig, weights) >= canopy.load(branch, weights)
  decreases twig

  if twig != branch and canopy.parent(twig) is some(parent) {
    a_branch_takes_its_twigs_down(canopy, branch, parent, weights)
  }
}

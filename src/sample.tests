// Two trees whose numbers are easy to follow.
//
//         c
//       /
//     b       g - f
//   /   \           \
// a       d           e
import ./canopy { Canopy, Hold, Point }

pub const trunk = 0
pub const bough = 1
pub const high_twig = 2
pub const low_twig = 3
pub const home = 4
pub const far_bough = 5
pub const far_twig = 6

fn hold(tree: Int, x: Int, y: Int, parent: Size?) -> Hold {
  Hold { tree, at_rest: Point { x, y }, parent }
}

pub fn two_trees() -> Canopy {
  Canopy {
    holds: [
      hold(0, 0, 0, none),
      hold(0, 3, 2, trunk),
      hold(0, 6, 6, bough),
      hold(0, 6, 0, bough),
      hold(1, 21, 0, none),
      hold(1, 18, 2, home),
      hold(1, 15, 2, far_bough),
    ],
    home,
  }
}

# Gibbons Across the Gap

A cooperative crossing game for two to five friends, served over TCP to any line-by-line client.
Hanging from a branch bends it, which opens and closes leaps for the rest of the family.

## Running it

    stet build
    tmp/main --listen 127.0.0.1:7000

Each player connects, as with `nc 127.0.0.1 7000`, and types `join FAMILY NAME`. One of them then
types `start`. `help` lists the commands, and `rules` explains the game. Many families can play at
once. Games are kept in memory, and end with the server. Add `--seed 0`, or any other number, to get
the same canopy and cards every time.

## Playing

Get everyone over the three gaps of one canopy to the last trunk. Each round, you agree on an order
and take a turn each. Then every gap widens by 1, and you draw 3 cards, to hold 5 at most. A card is
a number from 1 to 4 that pays for any action, and you can play several in a turn. Night falls after
round 7, and if anyone is still crossing, you lose. Deals are random, and a deal needn't be winnable.

| Command | What it does |
|-|-|
| `swing HOLD CARD` | Reaches 4 + card + momentum. Each swing in a row adds 2 momentum, for that turn. |
| `carry HOLD CARD` | Reaches 4 + card, with the infant. You can take it from an adult on your hold. |
| `hang CARD` | Ends your turn, and adds the card to your weight until your next one. |
| `rest` | Ends your turn, and keeps your cards. |

An adult weighs 2 and the infant 1. A branch dips by all the weight on or beyond it. A leap needs its
distance across, plus any climb or less any drop, and a drop saves half the distance at most. Going
along a branch needs 0.

With `--seed 0`, the leap from a to f needs 12, which is too far for ann and the infant. So bo takes
a run-up and pulls f down for her:

    ann: join lar ann
    bo:  join lar bo
    bo:  start
    bo:  order bo ann
    ann: agree
    bo:  swing b 2
    bo:  swing f 2
    bo:  hang 4

           d                   o\         /r
          /    h\         /k     --n   q--     v\
      b--c       --g   j--          \ /          --u
     /              \ /         m----l----p         \
    a                e----i          |          t----s
    A*             //|               |               |
    |            //  |               |               |
    |           f    |               |               |
    |           B    |               |               |

    ann: carry f 3

Holds are small letters. The gibbons on a hold are in a row that begins right under its letter, and
the infant's `*` follows its holder. When a row would run into another hold or its gibbons, each
hold's gibbons are drawn in a column under it instead.

Each gibbon has a mark of its own for the whole crossing. It's the first character of its name, as a
capital, unless the name of someone who joined earlier begins the same way. The rest, in the order
that they joined, each take the first letter of their name that's nobody's mark yet, or else the first
free one from A to Z. Their lines under the picture give it, as in `amy (M) is on a, and has 5 cards.`

## What's proved, and what's tested

These are proved of the game's rules, for every call that returns:

- A hold sags by each weight, once for each branch that supports them both, so with no weight there's
  no sag. Each gibbon weighs only on the hold where it is now. Finding which branches support a hold,
  and how much a gibbon weighs, is only tested.
- A leap only succeeds if it's within reach from where the branches were at takeoff, unless it's along
  one branch. The sums for distance, reach and momentum are only tested.
- The infant is across, or with one adult who isn't. A leap only passes it between adults on one hold,
  and only takes it across by carrying it there.
- A game is won exactly when every adult is across, and then so is the infant.
- A vote only starts a round if everyone still crossing is recorded as agreeing to that order, and a
  gibbon can only act in its own turn. Recording votes and passing the turn on are only tested.
- A refused move changes nothing. A move that doesn't start a new round costs just the card played.
- No two gibbons are given the same mark. Which mark each gets, and showing it, are only tested.

The tests also compare random games with a plain model, and check that the holds shown are just those
that can be reached, that cards stay private, and that a bot can usually win. The picture's layout is
only tested, by reading back from it who is where in random crowds. Joining, rejoining and players who
act at once are tested on a simulated network, and 100 crossings at once on the built server. Indexes
and arithmetic that aren't proved safe are checked at run time, where a failure ends just that
connection.

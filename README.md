# Gibbons Across the Gap

A cooperative crossing game for two to five friends, served over TCP to any line-by-line client.
Hanging from a branch bends it, which opens and closes leaps for the rest of the family.

## Running it

    stet build
    tmp/main --listen 127.0.0.1:7000

Each player connects, as with `nc 127.0.0.1 7000`, and types `join FAMILY NAME`. One of them then
types `start`. Anyone who knows a family's name can join it and start it, so choose a name that's hard
to guess. `help` lists the commands, and `rules` explains the game. Many families can play at once.
Games are kept in memory, and end with the server. Add `--seed 0`, or any other number, to get the
same canopy and cards every time.

## Playing

Get everyone over the three gaps of one canopy to the last trunk. Each round, you agree on an order
and take a turn each. Then every gap widens by 1, and you draw 3 cards, to hold 5 at most. A card is
a number from 1 to 4 that pays for any action, and you can play several in a turn. Night falls after
round 7, and if anyone is still crossing, you lose. Deals are random, and a deal needn't be winnable.

| Command | What it does |
|-|-|
| `swing HOLD CARD` | Reaches 4 + card + momentum. Each swing in a row adds 2 momentum, for that turn. |
| `carry HOLD CARD` | Reaches 4 + card, with the infant. You can take it from an adult on your hold. |
| `hang CARD` | Ends your turn, and adds the card to your weight until your next one. |
| `rest` | Ends your turn, and keeps your cards. |

An adult weighs 2 and the infant 1. A branch dips by all the weight on or beyond it. A leap needs its
distance across, plus any climb or less any drop, and a drop saves half the distance at most. Going
along a branch needs 0.

With `--seed 0`, the leap from a to f needs 12, which is too far for ann and the infant. So bo takes
a run-up and pulls f down for her:

    ann: join lar ann
    bo:  join lar bo
    bo:  start
    bo:  order bo ann
    ann: agree
    bo:  swing b 2
    bo:  swing f 2
    bo:  hang 4

           d                   o\         /r
          /    h\         /k     --n   q--     v\
      b--c       --g   j--          \ /          --u
     /              \ /         m----l----p         \
    a                e----i          |          t----s
    A*             //|               |               |
    |            //  |               |               |
    |           f    |               |               |
    |           B    |               |               |

    ann: carry f 3

Holds are small letters. The gibbons on a hold are in a row that begins right under its letter, and
the infant's `*` follows its holder. When a row would run into another hold or its gibbons, or lie
right under them, each hold's gibbons are drawn in a column under it instead. A picture that would be
wider than 80 columns is drawn with its widest gaps narrowed until it fits. That changes no need.

Each gibbon has a mark of its own for the whole crossing. It's the first character of its name, as a
capital, unless the name of someone who joined earlier begins the same way. The rest, in the order
that they joined, each take the first letter of their name that's nobody's mark yet, or else the first
free one from A to Z. Their lines under the picture give it, as in `amy (M) is on a, and has 5 cards.`

## Planning

Each player has a private plan: steps by any gibbons, tried from the crossing as it stands. You can
plan at any time in a crossing, even once you're across, and it changes nothing real.

| Command | What it does |
|-|-|
| `try NAME MOVE` | Adds a swing, carry, hang or rest, and gives its report and what's next. |
| `try NAME` | Gives that gibbon's momentum and lists of holds, if it may move next. |
| `try` | Lists the steps, and shows the picture as they leave it. |
| `untry`, `untry all` | Takes back the last step, or every step. |
| `share` | Tells the family your steps. |
| `adopt NAME` | Replaces your plan with a copy of the one that NAME last shared. |

So before anyone spends a card, ann can see what bo's hang would open for her:

    ann: try bo swing b 2
    ann: try bo swing f 2
    ann: try bo hang 4

    Step 3: bo hangs with a 4. (f dips 4)
    Next: ann.
    Momentum 0. In reach:
      b needs 0: carry with 1+
      f needs 6: carry with 3+
    Too far:
      c needs 9, d needs 15, e needs 17, g needs 19, h needs 17

Steps follow the real rules, through later rounds to a win or a loss. Only two things differ.

- **Order.** An agreed order binds its round. In any other round, anyone who's still crossing and
  hasn't had a turn may go next. If just one may, its turn begins at once. Otherwise a gibbon's turn
  begins, and its hang ends, with its first step.
- **Cards.** You see only the cards that you hold now. The others' cards, and all that are drawn in
  the plan, are unseen and may be any number, though nobody can play more than they'd have. Your own
  step spends a seen card if it can.

A real move that's your plan's first step takes that step off. Any other move clears your plan, and
so does an agreed order or a draw of yours that makes a step impossible. You alone are then told
`Your plan no longer fits.` A plan outlasts a lost connection, and goes when the crossing ends.

Once ann has typed `share`, bo can type `adopt ann` to check her steps against his cards and carry on
from the last. Nobody else is told, and the copy is his own. He gets the steps as she shared them,
whatever has become of her private plan, less those that have really been played. Once they've all
been played, or another move has been played instead, there's nothing to adopt. The steps are judged
as if he'd tried them himself, from an empty plan. If one is illegal, he keeps the plan that he had,
and is told of the first, as in `No: at step 3, as bo, you don't have a 1.`

## Coming back, and the server's limits

**Every `start` gives each player a new key,** even with `--seed`. It stops working when that crossing
is won, lost or called off.

**If you're cut off,** `rejoin FAMILY KEY` gets you back to the crossing as it stands, with your plan
and the shared steps. It waits for as long as anyone is connected to it, and then for 10 minutes,
which begin afresh whenever the last connection goes. That's so even if the last to go is across, and
leaves or quits. Meanwhile nobody can join the family, and neither trying to nor a wrong key adds any
time. Afterwards the family is forgotten, and its name is free.

At most 1,000 crossings are kept with nobody connected. One more pushes out the one that has been
like that for longest. A family that's between crossings, or whose crossing is called off, is
forgotten as soon as nobody is connected.

**A flood is slowed to 80 KB a second,** so a player who reads 100 KB a second stays connected. Each
connection can tell its family 8 KB at once, which is more than a whole turn or plan, and 2 KB a
second after that. Anything more is a flood, and waits while a member would be over 16 KB behind at
80 KB a second, or has that much waiting in the server. The sender's lines are all run, in order.
Nobody else's wait, unless a member is 48 KB behind, which takes many connections together, or more
requests of that member's own than it can read. A line that only its sender hears of never waits.

A client is dropped if 64 KB is waiting for it in the server, or if it takes nothing that it's sent for
a minute. Until then, one that has stopped reading slows a flood to 2 KB a second.

**When the server is full,** a newcomer takes the place of a connection that's in no family and has
been idle for 5 seconds, or 10 if it has stopped reading. That one is told `The server is full.`, and
is closed. In a rush, one that has yet to send a line may go sooner, and one that the server is stuck
writing to stays until its minute is up. A family's member never gives way, so a server that's full of
members refuses newcomers. While there's room, anyone may stay idle for as long as they like. With
1,024 file descriptors, there's room for 704 connections.

## What's proved, and what's tested

The proofs about play compare the code with src/rulebook.stet, which states the rules with their
numbers and calls none of the game's code.

One gap is shared by the rules below. They're proved of what the game works out, and the way there
and back is only tested: reading a command, passing it to the game for the right player, keeping the
result, making each reply and picture from the right crossing and hand, and sending it to the right
connection. So are the words of the replies.

### Proved of play

- **Sag.** An adult weighs 2 and the infant 1, and a hang adds its card. A hold sags by each gibbon's
  weight, once for each branch that supports them both, and by nothing else.
- **Leaps.** What a leap needs and reaches is as above, with the branches where they were at takeoff.
  A move is accepted exactly when it's that gibbon's turn, it has the card, and any leap is allowed.
  However far a branch sags, a gibbon can go back along it.
- **Moves.** A leap moves its own gibbon, and a carry the infant too, and nobody else. A hang lasts
  until that gibbon's next turn. A move costs just the card played, and a refused one changes nothing.
- **The infant** is across, or with one adult who isn't. It only changes hands on one hold, and only
  gets across by being carried. A game is won exactly when every adult is across, and then the infant
  is across too.
- **Votes.** An order has to name each gibbon that's still crossing, once. Each vote is recorded,
  another order starts the count again, and the round begins exactly when all of them want one order.
  A round's proposals are numbered from 1, and `agree` only counts if it has the standing one's number.
- **Turns and rounds.** Turns follow that order, and momentum is as above. After the last turn, the
  gaps widen by 1 and everyone draws 3 cards, to hold 5 at most, or after round 7, night falls.
- **The holds in reach** are listed exactly, each with the lowest card that gets there. The list of
  those that are too far is only tested.
- **`from`** imagines everyone just where a leap to that hold would leave them, if my turn goes on,
  even if I take the infant from another adult. While I wait, it uses the gaps of my next turn, and
  leaves the others where they are now. It's refused just when I'm across or have no turn left, or
  there's no such hold. The holds and numbers that it then lists are only tested.
- **Once I'm across,** nothing that I do in my family changes the crossing or anyone else's place, and
  my gibbon and key stay. That the server then keeps the family, within the limits above, is only
  tested.
- **A connection that's being closed** can't change anything by a command. That a rejoin closes the
  old connection is only tested.

### Proved of secrets

- **Private cards.** Nothing that I'm told, after any command, depends on which cards the others hold
  or will draw. I only learn how many they have, those that they play, and what their shared plans
  give away (src/privacy.stet). This doesn't cover timing, someone who has my key, or working out the
  seed, which decides both the canopy and the cards. It's only tested that each key goes to its own
  player alone, that the seed isn't sent, and that deals and keys don't repeat.
- **Keys.** `start` replaces a family's keys. It accepts just those that it has, and none between
  crossings. Each opens its own place, and rejoining changes neither the crossing nor any plan. That
  the keys last all through the crossing is only tested.
- **Private plans.** Nothing that the others are told, even by `adopt`, depends on my plan, beyond the
  steps that I share. No plan, private or shared, outlasts its crossing.
- **My plan shows me no hidden card.** Neither its replies nor whether it still fits depends on
  another's cards, or on a card that anyone has yet to draw, even me. Steps that a friend shares may
  still give their cards away.

### Proved of plans

- **Planning changes nothing real,** only my own plan and, when I share it, the steps that can be
  adopted from me. A refused request, such as an `adopt`, changes nothing at all.
- **A plan comes true,** step after step, whatever votes come between (src/foresight.stet). If a
  step's gibbon really has the turn and the card, its move is accepted. Every gibbon, branch and the
  infant, the round, the numbers of cards and any win or loss are then as the plan had them. The one
  difference is that, while several may go next, the plan can't know whose hang has ended.
- **Any legal move can be planned,** if the plan gives its gibbon that card or an unseen one.
- **Adopting** gives me just the plan that I'd get by trying that friend's shared steps from an empty
  plan, or else the first refusal that I'd get, with its step's number (src/adoption.stet).

These are only tested: which cards are seen and which one a step spends, who else may go next when no
order is agreed, listing steps and taking them back, when real play shortens or clears a plan or
shared steps, and `adopt`'s other refusals.

### Proved of the picture

- Every gibbon, and the infant until it's across, can be seen in the row or the column under its own
  hold, and nowhere else. No two gibbons have the same mark.
- No gibbon or infant is placed right under another hold's letter, or right under or beside anyone on
  another hold.
- The holds are in their true order from left to right. Each one's letter can be seen, unless another
  hold is the same distance along.
- Drawing it always ends. That it fits 80 columns is checked each time that it's drawn.

These are only tested: that no two holds are the same distance along, that the picture can always be
narrowed enough and is narrowed no further, which mark each gibbon gets, that a row is unbroken from
its hold's letter on, that `*` follows its holder, and turning those places into lines of text.

### Checked while it runs

The proofs don't rule out a failure of one of these checks, which would end just that connection: a
connection has no seat yet when it joins or rejoins, a pile has a card to draw, and a plan that has
been kept still fits. Indexes and arithmetic that aren't proved safe are checked in the same way.

### The tests

- Canopies are grown at random, which is only tested, and a bot can usually win on them.
- Random games and random plans are compared with a plain model, and random crossings are planned and
  then played. Each number that `from` gives is compared with the turn or the leap that follows.
- Who is where is read back from pictures of huddles, of families that are spread out, of the widest
  canopy, and of every turn of random games.
- A simulated network tries joining, rejoining, players who act at once, and a whole crossing that
  must look the same whichever hand another player has.
- Keys are tried all through random comings, goings and waits, and with 1,000 crossings kept.
  Spent keys are tried all through random runs of crossings.
- Clients that read 100 KB a second sit through random mixes of floods. That they stay connected is
  only tested.
- A small server is filled with random mixes of members and strangers, to see who gives way.
- The built server runs 100 crossings at once and the longest plan, and is flooded with lines and
  filled with connections.

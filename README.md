# Gibbons Across the Gap

This is a server for a cooperative game, which two to five friends play over TCP with any
line-by-line client, such as netcat. You're a family of gibbons who have to get yourselves and an
infant across a canopy before night falls. Hanging from a branch bends it, which opens and closes
leaps for the rest of the family.

## Starting a game

Build the server and start it:

    stet build
    tmp/main --listen 127.0.0.1:7000 --seed 0

With `--seed 0`, or any other number, you get the same canopy and cards every time. Leave it out for
a random deal. A deal needn't be winnable. Many families can play at once. Games are kept in memory,
and end with the server.

Each player then connects from a terminal of their own:

    nc 127.0.0.1 7000

Everyone types `join FAMILY NAME`, and then one of them types `start`. Anyone who knows a family's
name can join it and start it, so choose a name that's hard to guess. `help` lists the commands, and
`rules` explains the game.

### An example

Start the server as above, and connect twice, once for ann and once for bo. Read each table from the
top, and type each line in the terminal of the player whose column it's in.

| ann types | bo types |
|-|-|
| `join lar ann` | |
| | `join lar bo` |
| | `start` |

Each is now shown the canopy and their own cards. They're both on hold a, and ann has the infant. The
leap to hold f needs 12, which is too far for her. Before anyone spends a card, she tries out what
would happen if bo took a run-up and pulled f down:

| ann types | bo types |
|-|-|
| `try bo swing b 2` | |
| `try bo swing f 2` | |
| `try bo hang 4` | |

This is the whole reply to her last line, which only she sees:

    Step 3: bo hangs with a 4. (f dips 4)
    Next: ann.
    Momentum 0. In reach:
      b needs 0: carry with 1+
      f needs 6: carry with 3+
    Too far:
      c needs 9, d needs 15, e needs 17, g needs 19, h needs 17

That would bring f within her reach. So they agree that bo goes first, and he makes those moves:

| ann types | bo types |
|-|-|
| | `order bo ann` |
| `agree` | |
| | `swing b 2` |
| | `swing f 2` |
| | `hang 4` |

Both are told of the hang and shown the canopy again. This is just the picture from that reply, with
ann and the infant as `A*` and bo as `B`:

           d                   o\         /r
          /    h\         /k     --n   q--     v\
      b--c       --g   j--          \ /          --u
     /              \ /         m----l----p         \
    a                e----i          |          t----s
    A*             //|               |               |
    |            //  |               |               |
    |           f    |               |               |
    |           B    |               |               |

Now ann types `carry f 3`, and her reply begins `ann carries the infant to f with a 3.` They're over
the first gap.

## Playing

Get everyone over the three gaps of one canopy to the last trunk. Each round, you agree on an order
and take a turn each. Then every gap widens by 1, and you draw 3 cards, to hold 5 at most. A card is
a number from 1 to 4 that pays for any action, and you can play several in a turn. Night falls after
round 7, and if anyone is still crossing, you lose.

| Command | What it does |
|-|-|
| `order NAME NAME...` | Proposes this round's order. |
| `agree` | Votes for the round's first proposal. For a later one, add the number that you're told. |
| `swing HOLD CARD` | Reaches 4 + card + momentum. Each swing in a row adds 2 momentum, for that turn. |
| `carry HOLD CARD` | Reaches 4 + card, with the infant. You can take it from an adult on your hold. |
| `hang CARD` | Ends your turn, and adds the card to your weight until your next one. |
| `rest` | Ends your turn, and keeps your cards. |
| `look` | Shows the canopy, your cards and, in your turn, the holds in reach. |
| `from HOLD` | Shows what your leaps would need from another hold. |
| `say TEXT` | Talks to your family. |

An adult weighs 2 and the infant 1. A branch dips by all the weight on or beyond it. A leap needs its
distance across, plus any climb or less any drop, and a drop saves half the distance at most. Going
along a branch needs 0.

### Reading the picture

Holds are small letters. The gibbons on a hold are in a row that begins right under its letter, and
the infant's `*` follows its holder. When a row would run into another hold or its gibbons, or lie
right under them, each hold's gibbons are drawn in a column under it instead. A picture that would be
wider than 80 columns is drawn with its widest gaps narrowed until it fits. That changes no need.

Each gibbon has a mark of its own for the whole crossing. It's the first character of its name, as a
capital, unless the name of someone who joined earlier begins the same way. The rest, in the order
that they joined, each take the first letter of their name that's nobody's mark yet, or else the first
free one from A to Z. Their lines under the picture give it, as in `amy (M) is on a, and has 5 cards.`

### Planning

Each player has a private plan: steps by any gibbons, tried from the crossing as it stands. You can
plan at any time in a crossing, even once you're across, and it changes nothing real.

| Command | What it does |
|-|-|
| `try NAME MOVE` | Adds a swing, carry, hang or rest, and gives its report and what's next. |
| `try NAME` | Gives that gibbon's momentum and lists of holds, if it may move next. |
| `try` | Lists the steps, and shows the picture as they leave it. |
| `untry`, `untry all` | Takes back the last step, or every step. |
| `share` | Tells the family your steps. |
| `adopt NAME` | Replaces your plan with a copy of the one that NAME last shared. |

Steps follow the real rules, through later rounds to a win or a loss. Only two things differ.

- **Order.** An agreed order binds its round. In any other round, anyone who's still crossing and
  hasn't had a turn may go next. If just one may, its turn begins at once. Otherwise a gibbon's turn
  begins, and its hang ends, with its first step.
- **Cards.** You see only the cards that you hold now. The others' cards, and all that are drawn in
  the plan, are unseen and may be any number, though nobody can play more than they'd have. Your own
  step spends a seen card if it can.

A real move that's your plan's first step takes that step off. Any other move clears your plan, and
so does an agreed order or a draw of yours that makes a step impossible. You alone are then told
`Your plan no longer fits.` A plan outlasts a lost connection, and goes when the crossing ends.

Once ann has typed `share`, bo can type `adopt ann` to check her steps against his cards and carry on
from the last. Nobody else is told, and the copy is his own. He gets the steps as she shared them,
whatever has become of her private plan, less those that have really been played. Once they've all
been played, or another move has been played instead, there's nothing to adopt. The steps are judged
as if he'd tried them himself, from an empty plan. If one is illegal, he keeps the plan that he had,
and is told of the first, as in `No: at step 3, as bo, you don't have a 1.`

## Coming back, and the server's limits

**Every `start` gives each player a new key,** even with `--seed`. It stops working when that crossing
is won, lost or called off.

**If you're cut off,** `rejoin FAMILY KEY` gets you back to the crossing as it stands, with your plan
and the shared steps. It waits for as long as anyone is connected to it, and then for 10 minutes,
which begin afresh whenever the last connection goes. That's so even if the last to go is across, and
leaves or quits. Meanwhile nobody can join the family, and neither trying to nor a wrong key adds any
time. Afterwards the family is forgotten, and its name is free.

At most 1,000 crossings are kept with nobody connected. One more pushes out the one that has been
like that for longest. A family that's between crossings, or whose crossing is called off, is
forgotten as soon as nobody is connected.

**A flood is slowed to 80 KB a second,** so a player who reads 100 KB a second stays connected. Each
connection can tell its family 8 KB at once, which is more than a whole turn or plan, and 2 KB a
second after that. Anything more is a flood, and waits while a member would be over 16 KB behind at
80 KB a second, or has that much waiting in the server. The sender's lines are all run, in order.
Nobody else's wait, unless a member is 48 KB behind, which takes many connections together, or more
requests of that member's own than it can read. A line that only its sender hears of never waits.

A client is dropped if 64 KB is waiting for it in the server, or if it takes nothing that it's sent for
a minute. Until then, one that has stopped reading slows a flood to 2 KB a second.

**When the server is full,** a newcomer takes the place of a connection that's in no family and has
been idle for 5 seconds, or 10 if it has stopped reading. That one is told `The server is full.`, and
is closed. In a rush, one that has yet to send a line may go sooner, and one that the server is stuck
writing to stays until its minute is up. A family's member never gives way, so a server that's full of
members refuses newcomers. While there's room, anyone may stay idle for as long as they like. With
1,024 file descriptors, there's room for 704 connections.

## What's proved

The proofs about play compare the code with src/rulebook.stet, which states the rules with their
numbers and calls none of the game's code. They're all about what the game works out. The way from a
player's line to the game and back is under [What's only tested](#whats-only-tested).

### Play

- **Sag.** An adult weighs 2 and the infant 1, and a hang adds its card. A hold sags by each gibbon's
  weight, once for each branch that supports them both, and by nothing else.
- **Leaps.** What a leap needs and reaches is as above, with the branches where they were at takeoff.
  A move is accepted exactly when it's that gibbon's turn, it has the card, and any leap is allowed.
  However far a branch sags, a gibbon can go back along it.
- **Moves.** A leap moves its own gibbon, and a carry the infant too, and nobody else. A hang lasts
  until that gibbon's next turn. A move costs just the card played, and a refused one changes nothing.
- **The infant** is across, or with one adult who isn't. It only changes hands on one hold, and only
  gets across by being carried. A game is won exactly when every adult is across, and then the infant
  is across too.
- **Votes.** An order has to name each gibbon that's still crossing, once. Each vote is recorded,
  another order starts the count again, and the round begins exactly when all of them want one order.
  A round's proposals are numbered from 1, and `agree` only counts if it has the standing one's number.
- **Turns and rounds.** Turns follow that order, and momentum is as above. After the last turn, the
  gaps widen by 1 and everyone draws 3 cards, to hold 5 at most, or after round 7, night falls.
- **The holds in reach** are listed exactly, each with the lowest card that gets there.
- **`from`** imagines everyone just where a leap to that hold would leave them, if your turn goes on,
  even if you take the infant from another adult. While you wait, it uses the gaps of your next turn,
  and leaves the others where they are now. It's refused just when you're across or have no turn
  left, or there's no such hold.
- **Once you're across,** nothing that you do in your family changes the game or anyone else's place,
  and your gibbon and key stay.

### Secrets

- **Private cards.** Nothing that you're told, after any command, depends on which cards the others
  hold or will draw. You only learn how many they have, those that they play, and what their shared
  plans give away. This doesn't cover timing, someone who has your key, or working out the seed,
  which decides both the canopy and the cards.
- **Keys.** `start` replaces a family's keys. The family accepts just those, and none between
  crossings. Each opens its own place, and rejoining changes neither the crossing nor any plan.
- **Private plans.** Nothing that the others are told, even by `adopt`, depends on your plan, beyond
  the steps that you share. Plans are stored inside their crossing, so none can outlast it.
- **Your plan shows you no hidden card.** Neither its replies nor whether it still fits depends on
  another's cards, or on a card that anyone has yet to draw, even you. Steps that a friend shares may
  still give their cards away.

### Plans

- **Planning changes nothing real,** only your own plan and, when you share it, the steps that can be
  adopted from you. A refused request, such as an `adopt`, changes nothing at all.
- **A plan comes true,** step after step, whatever votes come between. If a
  step's gibbon really has the turn and the card, its move is accepted. Every gibbon, branch and the
  infant, the round, the numbers of cards and any win or loss are then as the plan had them. The one
  difference is that, while several may go next, the plan can't know whose hang has ended.
- **Any legal move can be planned,** if the plan gives its gibbon that card or an unseen one.
- **Adopting** gives you just the plan that you'd get by trying that friend's shared steps from an
  empty plan, or else the first refusal that you'd get, with its step's number.

### The picture

- Every gibbon, and the infant until it's across, can be seen in the row or the column under its own
  hold, and nowhere else. No two gibbons have the same mark.
- No gibbon or infant is placed right under another hold's letter, or right under or beside anyone on
  another hold.
- The holds are in their true order from left to right. Each one's letter can be seen, unless another
  hold is the same distance along.
- Drawing it always ends.

### Connections

- A connection that's being closed can't change anything by a command.
- The wait that's worked out for a line is never 0 while its reader is over 48 KB behind on what the
  family has been told. It's always 0 if the sender isn't flooding and the reader isn't that far
  behind, even with its own replies.

## What's checked while it runs

The proofs don't rule out a failure of one of these checks, which would end just that connection: a
picture fits 80 columns, a connection has no seat yet when it joins or rejoins, a pile has a card to
draw, and a plan that has been kept still fits. Indexes and arithmetic that aren't proved safe are
checked in the same way.

## What's only tested

- **The way to the game and back.** This is reading a command, passing it to the game for the right
  player, keeping the result, making each reply and picture from the right crossing and hand, wording
  it, and sending it to the right connection. A simulated network tries joining, rejoining and players
  who act at once. The built server runs 100 crossings at once, and the longest plan.
- **Canopies.** They're grown at random, and a bot can usually win on them.
- **The holds that are too far, and the holds and numbers that `from` lists.** Each number that `from`
  gives is compared with the turn or the leap that follows. Random games are also compared with a
  plain model.
- **Handing out secrets.** Tests check that each key goes to its own player alone and lasts all through
  the crossing, that the seed isn't sent, and that deals and keys don't repeat. Spent keys are tried
  through random runs of crossings, and a whole crossing must look the same whichever hand another
  player has.
- **Coming back.** Tests check that a rejoin closes the old connection, and that a crossing is kept
  within the limits above, even if the last to go was across. Keys are tried all through random
  comings, goings and waits, and with 1,000 crossings kept.
- **The rest of planning.** This is which cards are seen and which one a step spends, who else may go
  next when no order is agreed, listing steps and taking them back, when real play shortens or clears
  a plan or shared steps, and `adopt`'s other refusals. Random plans are compared with a plain model,
  and random crossings are planned and then played.
- **The rest of the picture.** Tests check that no two holds are the same distance along, that the
  picture can always be narrowed enough and is narrowed no further, which mark each gibbon gets, that
  a row is unbroken from its hold's letter on, that `*` follows its holder, and how those places
  become lines of text. Who is where is read back from pictures of huddles, of families that are
  spread out, of the widest canopy, and of every turn of random games.
- **Floods.** This is counting what's sent, making lines wait, and so keeping a steady reader
  connected. Clients that read 100 KB a second sit through random mixes of floods, and the built
  server is flooded too.
- **A full server.** A small one is filled with random mixes of members and strangers, to see who
  gives way, and the built server is filled too.

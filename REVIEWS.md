# Reviews

## 2027-01-08, at 2df7c65

**No bug found.**

Tried on the built server:
- 1,165 random crossings of 2 to 5 players, beside a model written for this review. It compared
  moves, refusals, sag, the holds in reach, `from`, who is where in the picture, plans, sharing,
  adopting (1,453 accepted and 721 refused at a step) and rejoining. They never differed. All but one
  of these crossings were lost, so they say little about winning.
- Odd lines: other scripts, emoji, control characters, bad UTF-8, CRLF, 1,024 and 1,025 bytes, huge
  numbers, and names such as `all`, `rest` and `1`.
- A stranger's commands and wrong keys, 30 rejoins at once with one key, 5 MB of `say`, a client that
  never reads, 800 families of five at once (77 MB), and shutting down in mid-game.
- Sharing, leaving and rejoining once across, adopting from a friend who has left, and adopting the
  ticket's 17-step win.

For the owner to decide. README.md or NOTES.md allows each of these, but a player could be hurt:
1. **A crossing is lost the moment that nobody is connected.** If ann and bo are both cut off, as on
   one Wi-Fi network, `rejoin` with a good key gets `No: there's no such family.` So does ann if she's
   cut off and bo, who is across, then quits. Should a family be kept for a few minutes?
2. **A stranger can spoil a family that's gathering.** ann joins `g`, a stranger joins it and types
   `start`, and her friend gets `No: that family has already set out.` She can't remove the stranger,
   only leave. A stranger can also take the name of a friend who has left.
3. **`adopt` takes the steps last shared, and they can't be withdrawn.** ann types
   `try bo swing b 2`, `share` and `untry all`. Her next `share` gets `No: your plan is empty.`, and
   bo's `adopt ann` still gives him the step that she gave up, with no warning. This goes with the
   open question in NOTES.md.

## 2027-01-08, at bb2de21

**One bug, which is minor: a key outlasts its crossing, and opens the next one.**
- **Input.** With no `--seed`, ann and bo join `g`. ann types `start`, and is told `rejoin g KEY`. In
  each of the seven rounds they type `order ann bo`, `agree`, `rest` and `rest`, and so lose. ann types
  `start` again. A third connection then types the first crossing's `rejoin g KEY`.
- **Right answer.** ann gets a new key, and the old one gets `No: that key fits no place in that family.`
  README.md says that "deals and keys don't repeat", and NOTES.md, of a player who is across, that "my
  key works until the crossing ends". So ann would think it safe to show a finished game's transcript.
- **What it did.** ann was told the same key again. The third connection got `ann is back.` and her new
  cards, and she was cut off with `You've rejoined on another connection.` The key also repeats after a
  crossing is called off, and still works after a win if she left once across and came back in time.
  Anyone who does this has to have seen her key.

Tried on the built server, with nothing else wrong:
- 3,105 crossings of 2 to 5 players by a bot, beside a new model. It won 1,732, and 549 of those in
  round 7. They compared each move's report, the holds in reach and too far, marks for clashing names,
  the picture's heights and crowds, and the lines under it. Players who were across left and came back,
  the last one played on alone, and those who remained started again.
- Each of those crossings as one plan, which was shared, adopted by everyone and played to its end.
- 15,000 restarts of one family, 150,000 families from one connection and 10,000 reset connections
  (3 MB throughout), and about 14,900 connections at once (205 MB).
- Half-typed and trickled lines, the one-minute stall, a half-closed connection, and the extreme seeds.

For the owner to decide. The notes allow each of these, or say nothing, but a player could be hurt:
1. **One member can throw another out by flooding.** eve joins ann's family and sends 10 MB of `say` in
   a quarter of a second. ann, who reads 100 KB or even 1 MB a second, gets `You fell too far behind.`
   and is dropped, while eve stays. Should the sender be slowed instead?
2. **A full server keeps no room for a rejoin.** With 1,024 file descriptors, one address filled it with
   703 connections that each typed a line and joined nothing. bo had been cut off in mid-crossing, and a
   new connection still got `The server is full.` 70 s later. Should those in no family time out?

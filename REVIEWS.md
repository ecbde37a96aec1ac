# Reviews

## 2027-01-08, at 2df7c65

**No bug found.**

Tried on the built server:
- 1,165 random crossings of 2 to 5 players, beside a model written for this review. It compared
  moves, refusals, sag, the holds in reach, `from`, who is where in the picture, plans, sharing,
  adopting (1,453 accepted and 721 refused at a step) and rejoining. They never differed. All but one
  of these crossings were lost, so they say little about winning.
- Odd lines: other scripts, emoji, control characters, bad UTF-8, CRLF, 1,024 and 1,025 bytes, huge
  numbers, and names such as `all`, `rest` and `1`.
- A stranger's commands and wrong keys, 30 rejoins at once with one key, 5 MB of `say`, a client that
  never reads, 800 families of five at once (77 MB), and shutting down in mid-game.
- Sharing, leaving and rejoining once across, adopting from a friend who has left, and adopting the
  ticket's 17-step win.

For the owner to decide. README.md or NOTES.md allows each of these, but a player could be hurt:
1. **A crossing is lost the moment that nobody is connected.** If ann and bo are both cut off, as on
   one Wi-Fi network, `rejoin` with a good key gets `No: there's no such family.` So does ann if she's
   cut off and bo, who is across, then quits. Should a family be kept for a few minutes?
2. **A stranger can spoil a family that's gathering.** ann joins `g`, a stranger joins it and types
   `start`, and her friend gets `No: that family has already set out.` She can't remove the stranger,
   only leave. A stranger can also take the name of a friend who has left.
3. **`adopt` takes the steps last shared, and they can't be withdrawn.** ann types
   `try bo swing b 2`, `share` and `untry all`. Her next `share` gets `No: your plan is empty.`, and
   bo's `adopt ann` still gives him the step that she gave up, with no warning. This goes with the
   open question in NOTES.md.

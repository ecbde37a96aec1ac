# Notes

## Rules that must always hold
1. A branch sags by all the weight that hangs on it or beyond it, and springs back when that weight leaves.
2. My leap is judged from where the branches are as I take off, and the holds that I'm shown are just those that I can reach.
3. The infant is always with exactly one adult, or safely across.
4. We win when all of us are across, infant included, and never before.
5. Nobody moves until everyone who's still crossing has voted for that very order, and then only in their own turn.
6. A move costs the one card that I played, and a refused move costs nothing.
7. Nobody else sees my cards, and nothing that a plan tells me depends on a card that I can't see, even one that I'll draw myself.
8. However we crowd together, the picture fits 80 columns and shows every hold, every gibbon and, until it's across, the infant. It never seems to put anyone on a hold that they aren't on, and no two gibbons look alike.
9. My going once I'm across changes nothing in the others' crossing, even if I'm the last one connected.
10. Planning never changes the real crossing, and nobody else learns anything of my plan until I share it.
11. A plan comes true. If we play its steps, holding those cards, each is accepted and leaves every gibbon, branch and the infant as the plan showed. The one difference is that while several gibbons may go next, the plan shows them all still hanging.
12. `adopt` gives me just the plan that I'd have got by trying those steps myself, from an empty plan. If it's refused, my plan stays as it was.
13. If I'm cut off, my key gets me back to the crossing just as it stands, within README.md's limits. It opens no other place, and no other crossing.
14. No other player's typing gets me dropped while I keep reading 100 KB a second, even if everyone's lines have to wait for me.

## Other rules

### Lines and names
- A bad line, or one over 1,024 bytes, is refused, and the connection stays open.
- A client is dropped if it stalls for a minute partway through a line. Until then it hears all that's said.
- Lines that are waiting behind a flood are still run if their client only closes its sending side. They go with the connection if it's lost, or the server shuts down.
- Names are 1 to 16 letters or digits. Case only matters in what's said.

### Coming and going
- Nobody can join a family once it has set out.
- The member who has been in the family longest begins with the infant.
- Leaving or quitting while I'm still crossing calls the crossing off.
- Once I'm across, I can leave, quit or lose my connection, and the others are told to play on. My gibbon stays in the picture and counts towards the win, I'm free to join another family, and I keep my key and my plan.

### Votes and turns
- Proposing the standing order agrees to it, and keeps its number. Any other order takes the next number, even if it was proposed earlier.
- `agree N` votes for proposal N, and plain `agree` for proposal 1. The prompt gives the number from 2 on. Any number but the standing one, however large, is refused with what to type, after `agree`'s other refusals. Anything but digits for N is a bad line.
- A gibbon that's across takes no turns and has no vote. The last one left needs no order.
- A turn also ends with its last card, or on getting across. It has no time limit.
- "Stops hanging" isn't said when a gibbon's turn begins with a vote or, in a plan, with its own first step. Nor is it said when the last one left hangs.
- Players may say what cards they hold.

### The picture and `from`
- Where two holds are in neighboring columns, one's gibbons may begin lower down, below the other's.
- Only the picture itself is held to 80 columns. With long names, the lines under it and the prompts can be wider.
- `from` moves only me, with the infant if I have it. It lets go of my own hang, as my turn will, and keeps everyone else's. If another adult has the infant, it then lists the needs that would change if I brought it.
- Once my turn in a round is over, `from` begins `From b, next round:`, and both of its lists are for that round. After my turn in round 7 it's refused, whichever hold I name. If I'm across, that's the reason given, in any round.

### Plans
- `try` with no steps shows the crossing as it stands.
- `Your plan no longer fits.` comes after all else that the move or vote tells me. If I'm not connected then, I'm not told later.
- `share` tells the steps once, and gives nobody a copy until they adopt it. Shared steps can't be withdrawn, and can be adopted any number of times, even by a player who was away when they were shared.
- An agreed order doesn't take shared steps away. If it makes one illegal, `adopt` gets that step's refusal, as in `No: at step 1, as bo, it isn't your turn.`

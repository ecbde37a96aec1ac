# Notes

## Open questions
- Is it right that rule 18 comes before "nobody else's lines wait"? They clash when I've asked for far more than I've read, and 48 KB of my family's lines has piled up behind it. One more line could then drop me, so all that would reach me waits until I've read on. If I've stopped reading, that lasts until I'm dropped, which is a minute at most.
- Does a connection in no family count as idle if it has asked for more than the network can hold, and reads none of it? Today it doesn't give way in a full server, since the server is still writing to it. It's dropped after a minute, like any client that stops reading. Dropping it after 10 seconds would also happen while there's room.

## Rules that must always hold
1. A branch sags by all the weight that hangs on it or beyond it, and springs back when that weight leaves.
2. My leap is judged from where the branches are as I take off, and the holds that I'm shown are just those that I can reach.
3. The infant is always with exactly one adult, or safely across.
4. We win when all of us are across, infant included, and never before.
5. Nobody moves until everyone who's still crossing has voted for that very order, and then only in their own turn.
6. A move costs the one card that I played, and a refused move costs nothing.
7. Nobody else sees my cards.
8. However we crowd together, I can find every hold, every gibbon and the infant in the picture, until the infant is across.
9. The picture fits 80 columns, and never seems to put anyone on a hold that they aren't on. No two gibbons look alike.
10. My going once I'm across changes nothing in the others' crossing, even if I'm the last one connected.
11. Planning never changes the real crossing, and nobody else learns anything of my plan until I share it.
12. A plan comes true. If we play its steps, holding those cards, each is accepted and leaves every gibbon, branch and the infant as the plan showed.
13. Nothing that a plan tells me depends on a card that I can't see, even one that I'll draw myself.
14. An adopted plan is just what I'd have got by trying those steps myself, from an empty plan.
15. A refused `adopt` leaves my plan as it was.
16. If I'm cut off, my key gets me back to the crossing just as it stands, within README.md's limits.
17. A key only opens its own place, in the crossing that it was given for.
18. No other player's typing gets me dropped while I keep reading 100 KB a second.

## Other rules
- Going along a branch isn't a leap, so no amount of sag can trap a gibbon.
- In the picture, neither a gibbon nor the infant is ever right under another hold's letter, or right under or beside anyone on another hold. So where two holds are in neighboring columns, one's gibbons may begin lower down, below the other's.
- Only the picture itself is held to 80 columns. With long names, the lines under it and the prompts can be wider.
- `from` moves only me, with the infant if I have it. It lets go of my own hang, as my turn will, and keeps everyone else's. If another adult has the infant, it then lists the needs that would change if I brought it.
- Once my turn in a round is over, both of `from`'s lists use the next round's gaps, and it begins `From b, next round:`. After my turn in round 7 it's refused, whichever hold I name. If I'm across, that's the reason given, in any round.
- The member who has been in the family longest begins with the infant.
- Nobody can join a family once it has set out.
- Names are 1 to 16 letters or digits. Case only matters in what's said.
- Each round's proposals are numbered from 1. Proposing the standing order agrees to it, and keeps its number. Any other starts the count again and takes the next number, even if it was proposed earlier.
- `agree N` votes for proposal N, and plain `agree` for proposal 1. The prompt gives the number from 2 on. Any number but the standing one, however large, is refused with what to type, after `agree`'s other refusals. Anything but digits for N is a bad line.
- A gibbon that's across takes no turns and has no vote. The last one left needs no order.
- "Stops hanging" isn't said when a vote begins that gibbon's turn, or when the last one left hangs.
- A turn also ends with its last card, or on getting across. It has no time limit.
- Everyone sees how many cards each gibbon has, and each card that's played. Players may say what they hold.
- Leaving or quitting while I'm still crossing calls the crossing off. A lost connection doesn't: the game waits for me.
- Once I'm across, I can leave, quit or lose my connection, and the others are told to play on. My gibbon stays in the picture and counts towards the win, I'm free to join another family, and my key works until the crossing ends.
- A step's report starts from where its gibbon's turn has begun, as a real move's does. So "stops hanging" isn't said when a gibbon's turn begins with its own first step.
- While several gibbons may go next, a plan shows them all still hanging. In real play the order is known by then, so the next one has already let go. That's the only way in which rule 12's pictures differ.
- `Your plan no longer fits.` comes after all else that the move or vote tells me. If I'm not connected then, I'm not told later.
- Leaving once I'm across keeps my plan, as it keeps my place.
- `try` with no steps shows the crossing as it stands. `share` tells the steps once, and gives nobody a copy until they adopt it.
- `adopt` takes a plan as it was last shared, and shared steps can't be withdrawn. What its owner then tries, takes back or adopts, or loses to a draw, makes no difference until they share again.
- Shared steps can be adopted any number of times, even by a player who was away when they were shared. They go when the crossing ends.
- An agreed order doesn't take shared steps away. If it makes one illegal, `adopt` gets that step's refusal, as in `No: at step 1, as bo, it isn't your turn.`
- Rejoining closes any other connection that has the same place. Lines from a connection that's being closed are ignored.
- A bad line, or one over 1,024 bytes, is refused, and the connection stays open.
- A client is dropped if it stalls for a minute partway through a line. Until then it hears all that's said.
- Lines that are waiting behind a flood are still run if their client only closes its sending side. They go with the connection if it's lost, or the server shuts down.

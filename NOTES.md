# Notes

## Open questions
- **What is a round?** Taken to be one agreed order and one turn each, in a single canopy whose gaps widen as the family crosses. It could also have meant a series of ever wider canopies.
- **Can the family lose?** SPEC.md only gives a win. Widening gaps would strand a family for ever, so night falls after a fixed number of rounds, and that's a loss.
- **Does a card name its action?** Taken as no: a card is a number, and can be spent on any of swing, hang and carry, so no hand is useless.

## Rules that must always hold
1. A branch sags by all the weight that hangs on it or beyond it, and springs back when that weight leaves.
2. My leap is judged from where the branches are as I take off, and the holds that I'm shown are just those that I can reach.
3. The infant is always with exactly one adult, or safely across.
4. We win when all of us are across, infant included, and never before.
5. Nobody moves until we've all agreed on the order, and then only in their own turn.
6. A move costs the one card that I played, and a refused move costs nothing.
7. Nobody else sees my cards.

// What the server tells players about itself.
import ./game { arm_reach, last_round, momentum_per_swing }
import ./hand { cards_per_round, max_cards }
import ./troop { adult_weight, infant_weight }

pub const greeting = "Gibbons Across the Gap. Type join FAMILY NAME, or help, or rules.\n"

pub const commands = """
  join FAMILY NAME    join a family, or found it
  start               set out, once 2 to 5 have joined
  order NAME NAME...  propose this round's order
  agree               accept the round's first proposal
  agree NUMBER        accept a later one, by the number that its prompt gives
  swing HOLD CARD     go to a hold and gain momentum, as in: swing b 2
  carry HOLD CARD     go to a hold with the infant
  hang CARD           pull your branch down, and end your turn
  rest                end your turn, and keep your cards
  look                show the canopy, your cards and what's in reach
  from HOLD           show what your leaps would need from another hold,
                      with next round's gaps once your turn is over
  try NAME MOVE       add a step to your private plan, as in: try bo swing b 2
  try NAME            show what would be in that gibbon's reach after your plan
  try                 list your plan, and show the canopy as it would leave it
  untry, untry all    take back your plan's last step, or every step
  share               tell your family your plan
  adopt NAME          replace your plan with the one that NAME last shared
  say TEXT            talk to your family
  rejoin FAMILY KEY   take your place back after a lost connection
  leave, quit         leave the family or the server, calling off any crossing
                      unless you're already across
  rules, help
  """

pub const rules: Text = """
  Get the whole family to the last trunk within {last_round} rounds. Each round, agree on
  an order and take a turn each. Then every gap widens by 1, and you draw {cards_per_round} cards,
  to hold {max_cards} at most. In your turn, play as many cards as you like.

  BRANCHES  An adult weighs {adult_weight} and the infant {infant_weight}. A branch dips by all the weight on
            or beyond it, and takes down all that grows from it. Trunks are firm.
  LEAPS     A leap needs its distance across, plus any climb or less any drop, as
            the branches are at takeoff. A drop saves half the distance at most.
            Going along a branch to the next hold needs 0.
  SWING     Reaches {arm_reach} + card + momentum. Each swing in a row adds {momentum_per_swing} momentum,
            which lasts until you carry or your turn ends.
  CARRY     Reaches {arm_reach} + card, and is the only way to move with the infant. You
            can take the infant from an adult on your own hold.
  HANG      Adds the card to your weight until your next turn begins.
  PLANS     With try, you can plan any gibbon's moves in private, by these rules.
            In a round with no agreed order, anyone who has yet to move may go
            next. Others' cards, and any that are drawn in the plan, are unseen,
            and may be any number. Playing your plan's first step takes it off.
            Any other move clears the plan, and so does an agreed order or a
            draw of yours that makes a step impossible.
  ADOPT     Replaces your plan with a copy of the one that a friend last shared,
            less the steps that have been played. After any other move, there's
            nothing to adopt. The steps are judged with the cards that you can
            see, and if one is illegal, your plan stays as it was.

  In the picture, holds are small letters, gibbons are capitals under them, and *
  is the infant. Your mark is the first character of your name. If someone who
  joined earlier has it, you get the first free letter of your name, or else of
  the alphabet, and your line under the picture gives it, as in: amy (M) is on a.
  Try sending a scout over with a run-up, to hang on the far side.
  """

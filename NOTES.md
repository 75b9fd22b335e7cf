# Notes

## Open questions
There are none.

## Rules that must always hold

### Who may see and do what
| | May see | May do |
|-|-|-|
| A visitor | The board: each quilt, its asking price, and whether it's sold | Join, as a buyer |
| A buyer | The board, and their own offers | Make an offer, and withdraw it |
| A maker | The board. For the quilts that she has a share in: the shares, who has agreed, and the offers, every maker's answers and the sale | Agree to her own share, and say how much of it she would give up for an offer |
| A coordinator | Everything | List, edit and take down quilts, confirm or decline offers, invite people and give roles. She may be a maker too |

### The brief's rules
1. No maker loses more than she volunteered for that particular offer.
2. The final shares add up exactly to the sale price.
3. The reduction is spread in proportion to what each maker volunteered, to within a cent.
4. Buyers never see the shares, who has agreed to them, the concessions, or whether the gap has been
   closed.
5. Nobody can concede on another maker's behalf, not even a coordinator.
6. Only a coordinator confirms a sale.

### The rules that those rest on
7. A quilt's asking price is the total of its shares.
8. Only a coordinator lists or changes a quilt, except that the last agreement ends its wait.
9. Once a quilt has had an offer, its shares never change. To reprice it, the coordinator takes it
   down and lists it again.
10. A maker can't volunteer more than her share, or answer an offer that has closed.
11. Only a buyer makes an offer, in their own name, and its amount never changes.
12. Only its buyer withdraws an offer, and an offer that has closed stays closed.
13. A quilt is sold once, and only while it's for sale. The record of a sale never changes.
14. An offer lapses seven days after it's made.
15. A quilt that's sold or taken down has no open offers, and that ends no other quilt's.
16. Only an offer that's declined is given a reply.
17. Nobody who is a maker or a coordinator ever becomes a buyer.
18. No quilt is sold to a disabled buyer.
19. No quilt takes an offer or is sold unless each of its makers has herself agreed to her share as
    it stands. Shares that were listed before makers were asked count as agreed.
20. An agreement stands until her amount changes, or she's taken off the quilt. She can't take it
    back.
21. A quilt that isn't sold or taken down is on the board exactly when nobody's agreement is missing.

## Other rules that a user would notice
- Amounts are in US dollars and cents. A quilt has up to 50 makers, and costs up to $1,000,000.
- A maker has one share in a quilt, however many of the three jobs she did.
- Where a coordinator lists a quilt, and in Sales and its spreadsheet, makers who have the same name
  are shown with their email addresses. Case and spacing don't make names different. An offer's
  screen and a list of shares have names alone, beside each maker's work and share.
- Makers aren't named on the board, since the price of a quilt with one maker would give away her
  share. The coordinator can credit them in its story.
- A quilt's description can be corrected at any time, even once it's sold. Its buyers aren't told,
  and their offers stand.
- A maker who is added, or whose amount goes up or down, has to agree afresh, even if it's changed
  back. The description, the photo, the jobs and the order of makers affect no agreement.
- She agrees to the amount that she was shown, and is stopped if her share is now another. Agreeing
  twice does no harm. A coordinator who has a share, and an invited or disabled maker, are waited for
  like anyone else.
- A waiting quilt can be taken down, and its makers can still agree. That doesn't put it back, and
  putting it back doesn't skip the waiting.
- Waiting lists the quilts that lack an agreement: her own for a maker, and all for a coordinator.
  Those that are taken down come last, and aren't counted as her turn.
- A link to a waiting quilt works for anyone, as it does for one that's taken down. A buyer sees its
  description and price, and that it isn't for sale yet.
- Odd cents come from the makers whose exact part was rounded down the most, and in a tie, from the
  one who is listed first.
- An offer may be for the asking price, which needs no concessions, but not for more.
- A buyer has one open offer on a quilt at a time, and may make ten offers in 24 hours. Offers are
  limited for each account alone, and not for a quilt or the whole board.
- A lapse is final even if the server's clock is then set back. So a clock that's wrongly a week
  ahead ends every open offer, and their buyers have to offer again.
- A new offer starts with no concessions, even if it's from the same buyer for the same amount.
- A maker may change her answer until the offer closes. The coordinator confirms the figures that
  she was shown, and is stopped if they have changed.
- The coordinator may confirm before every maker has answered, once the gap is closed. She's told
  who hasn't, and they give up nothing.
- A quilt's makers see each other's answers. Makers of other quilts don't.
- Putting a quilt back on the board doesn't reopen the offers that taking it down closed.
- Other people are told that a quilt is sold, but not for how much.
- A buyer who has an open offer can't be given another role. Before any other buyer is, People warns
  that it can't be undone.
- Withdrawing an invitation that was never accepted removes the account, so its address can then be
  a buyer's. It can't be withdrawn while she has a share.
- Disabling a buyer declines their open offers for good, with no reply. One that an earlier release
  left open can't be confirmed until they're enabled again.
- If a maker's account is disabled, her shares and what she has volunteered still stand.
- Makers are emailed when a lower offer needs their answer, and when their quilt sells. Coordinators
  are emailed each time an offer's gap is closed, and when the last maker answers and it still isn't.
  A buyer is emailed when a coordinator closes their offer, but not when it lapses. No email quotes a
  share or a concession.
- A maker is emailed each time that she's added to a quilt, her amount changes or she's taken off.
  Nobody is emailed while their account is disabled, and that mail isn't sent later.
- Mail that was held up is dropped if it asks for a decision from someone who is no longer a
  coordinator.
- The page shrinks a quilt's photo to 1,600 pixels, which also drops the place where it was taken.

# Notes

## Open questions
The brief leaves these open. Each has the answer that the app gives today.

- **May the coordinator confirm before every maker has answered?** Yes, once the gap is closed, so
  that one maker's holiday doesn't lose a sale. A maker who hasn't answered gives up nothing, and
  the coordinator is told who they are before confirming.
- **May a quilt's makers see what each other volunteered?** Yes, so that each can check the
  arithmetic. Makers of other quilts may not.
- **May shares be changed?** Only until the quilt's first offer. After that, lowering a share would
  be conceding on a maker's behalf. To reprice a quilt, the coordinator takes it down and lists it
  again. The app takes the coordinator's word that the listed shares are the ones that were agreed.
- **Are makers named on the board?** No. If a buyer saw that a quilt had one maker, its price would
  give away her share. The coordinator can credit them in the quilt's story.

## Rules that must always hold

### Who may see and do what
| | May see | May do |
|-|-|-|
| A visitor | The board: each quilt, its asking price, and whether it's sold | Join, as a buyer |
| A buyer | The board, and their own offers | Make an offer, and withdraw it |
| A maker | The board. For the quilts that she has a share in: the shares, offers, concessions and sale | Say how much of her own share she would give up for an offer |
| A coordinator | Everything | List, edit and take down quilts, confirm or decline offers, invite people and give roles. She may be a maker too |

### The brief's rules
1. No maker loses more than she volunteered for that particular offer.
2. The final shares add up exactly to the sale price.
3. The reduction is spread in proportion to what each maker volunteered, to within a cent.
4. Buyers never see the shares or the concessions, or whether the gap has been closed.
5. Nobody can concede on another maker's behalf, not even a coordinator.
6. Only a coordinator confirms a sale.

### The rules that those rest on
7. A quilt's asking price is the total of its shares.
8. Only a coordinator lists or changes a quilt.
9. Once a quilt has had an offer, its shares never change.
10. A maker can't volunteer more than her share, or answer an offer that has closed.
11. Only a buyer makes an offer, in their own name, and its amount never changes.
12. Only its buyer withdraws an offer, and an offer that has closed stays closed.
13. A quilt is sold once, and only while it's for sale. The record of a sale never changes.
14. An offer lapses seven days after it's made.
15. A quilt that's sold or taken down has no open offers, and that ends no other quilt's.

## Other rules that a user would notice
- Amounts are in US dollars and cents. A quilt has up to 50 makers, and costs up to $1,000,000.
- A maker has one share in a quilt, however many of the three jobs she did.
- Where a coordinator lists a quilt, and in Sales and its spreadsheet, makers who have the same name
  are shown with their email addresses. Case and spacing don't make names different. An offer's
  screen has names alone, beside each maker's work and share.
- Odd cents come from the makers whose exact part was rounded down the most, and in a tie, from the
  one who is listed first.
- An offer may be for the asking price, which needs no concessions, but not for more.
- A buyer has one open offer on a quilt at a time, and may make ten offers in 24 hours.
- A lapse is final even if the server's clock is then set back. So a clock that's wrongly a week
  ahead ends every open offer, and their buyers have to offer again.
- A new offer starts with no concessions, even if it's from the same buyer for the same amount.
- A maker may change her answer until the offer closes. The coordinator confirms the figures that
  she was shown, and is stopped if they have changed.
- Putting a quilt back on the board doesn't reopen the offers that taking it down closed.
- Other people are told that a quilt is sold, but not for how much.
- Someone who has a share in a quilt can't be made a buyer, and a buyer who has an open offer can't
  be given another role.
- If a maker's account is disabled, her shares and what she has volunteered still stand.
- Makers are emailed when a lower offer needs their answer, and when their quilt sells. Coordinators
  are emailed each time an offer's gap is closed, and when the last maker answers and it still isn't.
  A buyer is emailed when a coordinator closes their offer, but not when it lapses. No email quotes a
  share or a concession.
- Mail that was held up is dropped if it asks for a decision from someone who is no longer a
  coordinator.
- The page shrinks a quilt's photo to 1,600 pixels, which also drops the place where it was taken.

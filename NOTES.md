# Notes

## Open questions
The brief leaves these open. Each has the answer that the app gives today. The first is a way
around the brief's own rules, so it needs the owner's answer before a release.

- **Must a maker agree to her listed share?** No, the coordinator's word is taken. So a coordinator
  can get around rule 5: she takes a $600 quilt down, lists it again with Ann's share $90 lower, and
  sells it at the new asking price. Ann is only mailed once it has sold. The alternative is that each
  maker accepts her share before a quilt goes on the board, or at least is mailed when it's listed.
- **Should offers be limited for the whole board?** Today the limit is for each account, and anyone
  with many addresses can have 600 accounts an hour. 500 accounts made 5,000 offers in half a minute.
  Each offer is mailed to its makers, and the coordinator's list of them came to 8 MB, or 72 MB with
  the largest quilts. The alternatives are a daily limit for each quilt, which a prankster could use
  up, or having buyers invited (share/joining.stet).
- **May a quilt's description change while it has offers, or once it's sold?** Yes, all of it, so
  that a mistake can be corrected. The buyer isn't told, their offer stands, and Sales shows the new
  title. The alternative is to fix the title and size at the first offer, as the shares are.
- **May the coordinator confirm before every maker has answered?** Yes, once the gap is closed, so
  that one maker's holiday doesn't lose a sale. A maker who hasn't answered gives up nothing, and
  the coordinator is told who they are before confirming.
- **May a quilt's makers see what each other volunteered?** Yes, so that each can check the
  arithmetic. Makers of other quilts may not.
- **May shares be changed?** Only until the quilt's first offer. After that, lowering a share would
  be conceding on a maker's behalf. To reprice a quilt, the coordinator takes it down and lists it
  again.
- **Are makers named on the board?** No. If a buyer saw that a quilt had one maker, its price would
  give away her share. The coordinator can credit them in the quilt's story. An offer takes a little
  longer to save for each maker that it's mailed to (0.2 ms more for three than for one), so a buyer
  who timed a great many could estimate their number. Hiding that would take a job to queue the mail.

## Rules that must always hold

### Who may see and do what
| | May see | May do |
|-|-|-|
| A visitor | The board: each quilt, its asking price, and whether it's sold | Join, as a buyer |
| A buyer | The board, and their own offers | Make an offer, and withdraw it |
| A maker | The board. For the quilts that she has a share in: the shares, offers, concessions and sale | Say how much of her own share she would give up for an offer |
| A coordinator | Everything | List, edit and take down quilts, confirm or decline offers, invite people and give roles. She may be a maker too |

### The brief's rules
1. No maker loses more than she volunteered for that particular offer.
2. The final shares add up exactly to the sale price.
3. The reduction is spread in proportion to what each maker volunteered, to within a cent.
4. Buyers never see the shares or the concessions, or whether the gap has been closed.
5. Nobody can concede on another maker's behalf, not even a coordinator.
6. Only a coordinator confirms a sale.

### The rules that those rest on
7. A quilt's asking price is the total of its shares.
8. Only a coordinator lists or changes a quilt.
9. Once a quilt has had an offer, its shares never change.
10. A maker can't volunteer more than her share, or answer an offer that has closed.
11. Only a buyer makes an offer, in their own name, and its amount never changes.
12. Only its buyer withdraws an offer, and an offer that has closed stays closed.
13. A quilt is sold once, and only while it's for sale. The record of a sale never changes.
14. An offer lapses seven days after it's made.
15. A quilt that's sold or taken down has no open offers, and that ends no other quilt's.
16. Only an offer that's declined is given a reply.
17. Nobody who is a maker or a coordinator ever becomes a buyer.
18. No quilt is sold to a disabled buyer.

## Other rules that a user would notice
- Amounts are in US dollars and cents. A quilt has up to 50 makers, and costs up to $1,000,000.
- A maker has one share in a quilt, however many of the three jobs she did.
- Where a coordinator lists a quilt, and in Sales and its spreadsheet, makers who have the same name
  are shown with their email addresses. Case and spacing don't make names different. An offer's
  screen has names alone, beside each maker's work and share.
- Odd cents come from the makers whose exact part was rounded down the most, and in a tie, from the
  one who is listed first.
- An offer may be for the asking price, which needs no concessions, but not for more.
- A buyer has one open offer on a quilt at a time, and may make ten offers in 24 hours.
- A lapse is final even if the server's clock is then set back. So a clock that's wrongly a week
  ahead ends every open offer, and their buyers have to offer again.
- A new offer starts with no concessions, even if it's from the same buyer for the same amount.
- A maker may change her answer until the offer closes. The coordinator confirms the figures that
  she was shown, and is stopped if they have changed.
- Putting a quilt back on the board doesn't reopen the offers that taking it down closed.
- Other people are told that a quilt is sold, but not for how much.
- A buyer who has an open offer can't be given another role. Before any other buyer is, People warns
  that it can't be undone.
- Withdrawing an invitation that was never accepted removes the account, so its address can then be
  a buyer's. It can't be withdrawn while she has a share.
- Disabling a buyer declines their open offers for good, with no reply. One that an earlier release
  left open can't be confirmed until they're enabled again.
- If a maker's account is disabled, her shares and what she has volunteered still stand.
- Makers are emailed when a lower offer needs their answer, and when their quilt sells. Coordinators
  are emailed each time an offer's gap is closed, and when the last maker answers and it still isn't.
  A buyer is emailed when a coordinator closes their offer, but not when it lapses. No email quotes a
  share or a concession.
- Mail that was held up is dropped if it asks for a decision from someone who is no longer a
  coordinator.
- The page shrinks a quilt's photo to 1,600 pixels, which also drops the place where it was taken.

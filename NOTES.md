# Notes

## Open questions
None.

## Rules that must always hold

### Who may see and do what
| | May see | May do |
|-|-|-|
| A visitor | The board: each quilt, its asking price, and whether it's sold | Join, as a buyer |
| A buyer | The board, their own offers, and the receipt for each of their purchases | Make an offer, and withdraw it |
| A maker | The board. For the quilts that she has a share in: the shares, who has agreed, and the offers, every maker's answers and the sales, with why one was cancelled. How her own lines stand, and the payments to her | Agree to her own share, and say how much of it she would give up for an offer |
| A coordinator | Everything | List, edit and take down quilts, confirm or decline offers, record and void payments, cancel sales, invite people and give roles. She may be a maker too |

### The brief's rules
1. No maker loses more than she volunteered for that particular offer.
2. The final shares add up exactly to the sale price.
3. The reduction is spread in proportion to what each maker volunteered, to within a cent.
4. Buyers never see the shares, who has agreed to them, the concessions, whether the gap has been
   closed, or anything about payments to makers.
5. Nobody can concede on another maker's behalf, not even a coordinator.
6. Only a coordinator confirms a sale.

### The rules that those rest on
7. A quilt's asking price is the total of its shares.
8. Only a coordinator lists or changes a quilt, except that the last agreement ends its wait.
9. Once a quilt has had an offer, its shares never change. To reprice it, the coordinator takes it
   down and lists it again.
10. A maker can't volunteer more than her share, or answer an offer that has closed.
11. Only a buyer makes an offer, in their own name, and its amount never changes.
12. Only its buyer withdraws an offer, and an offer that has closed stays closed.
13. A quilt has at most one sale that isn't cancelled, and is only sold while it's for sale. A
    sale's figures never change.
14. An offer lapses seven days after it's made.
15. A quilt that's sold or taken down has no open offers, and that ends no other quilt's.
16. Only an offer that's declined is given a reply.
17. Nobody who is a maker or a coordinator ever becomes a buyer.
18. No quilt is sold to a disabled buyer.
19. No quilt takes an offer or is sold unless each of its makers has herself agreed to her share as
    it stands. Shares that were listed before makers were asked count as agreed.
20. An agreement stands until her amount changes, or she's taken off the quilt. She can't take it
    back.
21. A quilt that isn't sold or taken down is on the board exactly when nobody's agreement is missing.

### The money after a sale
22. No sale ever pays out more than its buyer has paid in, and a maker is paid for it once at most,
    exactly her final share.
23. Only a coordinator records or voids a payment, or cancels a sale. Who did it and when are kept.
24. A payment is never edited or erased. It can be voided, whole and for good, with a reason, and
    then counts for nothing.
25. A buyer's payment is at least a cent, and together they never exceed the sale price.
26. A maker's line is Awaiting buyer until the whole price is in, and then Due until she's Paid. Only
    a Due line takes a payment. A final share of $0 is Paid whenever the whole price is in.
27. A buyer's payment isn't voided while a payment to a maker for that sale stands.
28. A sale is only cancelled while none of its payments stands, for good and with a reason. Its lines
    are then Cancelled, count in no total and take no payments, and its quilt is back on the board.
29. A maker sees no payment but those to her, and any that she made as a buyer, nor whether another
    maker has been paid. A buyer sees no payment's note, and no reason for voiding or cancelling.

### Receipts
30. A receipt's payments that aren't void add up to what it shows as paid, which agrees with My offers
    and the coordinators' figures.
31. Buyers' payments are numbered from 1, across the whole collective, in the order that they were
    recorded. A number never changes, and never goes to another payment, even if its own is voided.
32. Only its buyer and the coordinators can open a receipt.
33. A receipt has the quilt's title and the buyer's name as they were when the sale was confirmed, and
    those never change. Other screens have today's, and so does the receipt of a sale from before
    they were kept.

### Mail
34. No email arrives after a later one that it contradicts. Each person's mail about offers, shares
    and payments goes out one at a time, in the order that things happened.
35. Trouble with one address holds up nobody else's mail.

### Names
36. Nothing that a buyer types, or has already saved, changes how the words and amounts beside it
    read, on any screen.

### Disabled makers
37. No sale brings down the share of a maker who is disabled when it's confirmed. One who would lose
    nothing stops no sale.

## Other rules that a user would notice
- Amounts are in US dollars and cents. A quilt has up to 50 makers, and costs up to $1,000,000.
- A maker has one share in a quilt, however many of the three jobs she did.
- A coordinator sees the email addresses of makers who have the same name: where she lists a quilt, on
  an offer's screen, in a list of shares, under Waiting, and in Sales and its spreadsheet. Her lists
  of payments and balances tell everyone apart in the same way, buyers included. Makers see names
  alone.
- Case, spacing and characters that don't show make no difference between names. A name that has an @
  in it, or nothing that shows, always comes with its address.
- A name is saved as it's typed. It's shown without the marks that set the direction of text, and
  with a space for any control character or line break. A buyer's note is shown as typed, in a
  paragraph of its own.
- Makers aren't named on the board, since the price of a quilt with one maker would give away her
  share. The coordinator can credit them in its story.
- A quilt's description can be corrected at any time, even once it's sold. Its buyers aren't told,
  and their offers stand.
- A maker who is added, or whose amount goes up or down, has to agree afresh, even if it's changed
  back. The description, the photo, the jobs and the order of makers affect no agreement.
- She agrees to the amount that she was shown, and is stopped if her share is now another. Agreeing
  twice does no harm. A coordinator who has a share, and an invited or disabled maker, are waited for
  like anyone else.
- A waiting quilt can be taken down, and its makers can still agree. That doesn't put it back, and
  putting it back doesn't skip the waiting.
- Waiting lists the quilts that lack an agreement: her own for a maker, and all for a coordinator.
  Those that are taken down come last, and aren't counted as her turn.
- A link to a waiting quilt works for anyone, as it does for one that's taken down. A buyer sees its
  description and price, and that it isn't for sale yet.
- Odd cents come from the makers whose exact part was rounded down the most, and in a tie, from the
  one who is listed first.
- An offer may be for the asking price, which needs no concessions, but not for more.
- A buyer has one open offer on a quilt at a time, and may make ten offers in 24 hours. Offers are
  limited for each account alone, and not for a quilt or the whole board.
- A lapse is final even if the server's clock is then set back. So a clock that's wrongly a week
  ahead ends every open offer, and their buyers have to offer again.
- A new offer starts with no concessions, even if it's from the same buyer for the same amount.
- A maker may change her answer until the offer closes. The coordinator confirms the figures that
  she was shown, and is stopped if they have changed.
- The coordinator may confirm before every maker has answered, once the gap is closed. She's told
  who hasn't, and they give up nothing.
- A quilt's makers see each other's answers. Makers of other quilts don't.
- Putting a quilt back on the board doesn't reopen the offers that taking it down closed.
- Other people are told that a quilt is sold, but not for how much.
- A buyer who has an open offer can't be given another role. Before any other buyer is, People warns
  that it can't be undone.
- Withdrawing an invitation that was never accepted removes the account, so its address can then be
  a buyer's. It can't be withdrawn while she has a share.
- Disabling a buyer declines their open offers for good, with no reply. One that an earlier release
  left open can't be confirmed until they're enabled again. People asks first if the buyer has any
  open offers when Disable is pressed.
- If a maker's account is disabled, her shares and her answers are kept. A sale that would cost her
  anything is refused, and the coordinator is told who that is. The offer stays open, and can be
  declined, or confirmed once she's enabled. It's shown and mailed as ready all the same, and its buyer
  is told nothing.
- Makers are emailed when a lower offer needs their answer, and when their quilt sells. Coordinators
  are emailed each time an offer's gap is closed, and when the last maker answers and it still isn't.
  A buyer is emailed when a coordinator closes their offer, but not when it lapses. No email quotes a
  share or a concession.
- A maker is emailed each time that she's added to a quilt, her amount changes or she's taken off.
  Nobody is emailed while their account is disabled, and that mail isn't sent later. If they miss any
  that way, their earlier mail that's still held up is dropped too, since it may have been overtaken.
- Mail waits out an outage, however long. An email that the relay refuses for good is given up. So is
  one that it has put off for three days, if the same person has later mail waiting behind it.
- Mail that was held up is dropped if it asks for a decision from someone who is no longer a
  coordinator.
- A payment is dated when it's recorded. A note or a reason has up to 500 characters, and a reason
  can't be blank.
- One payment to a maker covers the Due lines that the coordinator chooses, which start as all that
  were Due when she opened the form. One that comes Due later isn't added. If a chosen one is no
  longer Due, nothing is recorded.
- A coordinator may record a payment to herself, or one from or to someone who is disabled.
- Two payments of the same amount from a buyer both count, even if two coordinators meant the same
  check. A sale's screen lists its payments, so that one can be voided.
- Each sale has a receipt, even once it's cancelled, and an offer that never became a sale has none.
  It lists the buyer's payments in the order of their numbers, and doesn't say who recorded them.
- A receipt's dates are in the reader's time zone.
- A cancelled sale's receipt says that nothing is owed, and never "Paid in full".
- A buyer who is made a maker keeps her receipts. Her menu no longer has My offers, but its address
  and her receipts' links still work.
- Payments to makers have no numbers.
- A coordinator's lists of payments have each number, and it's the last column of her spreadsheet.
  Search finds a number along with whatever else has those digits, and Payment number finds it alone.
- A cancelled sale's offer shows as "Sale cancelled". The offers that it closed still show as sold to
  someone else. Its lines keep their figures in Sales and its spreadsheet, beside their state.
- In the spreadsheet of payments, a void one has its amount, but nothing under Received or Paid out.
- A maker is emailed when a payment to her is recorded or voided. The buyer and the makers are emailed
  when a sale is cancelled, and mail about the sale that's still held up is then dropped. These emails
  have no amounts, notes or reasons.
- The page shrinks a quilt's photo to 1,600 pixels, which also drops the place where it was taken.

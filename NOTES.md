# Notes

## Open questions
None.

## Rules that must always hold
Each rule ends with where to find its check. A bare name is a function in src/rules.stet.

### Who may see and do what
src/access.stet decides this.

| | May see | May do |
|-|-|-|
| A visitor | The board: each quilt, its asking price, and whether it's sold | Join, as a buyer |
| A buyer | The board, their own offers, and the receipt for each of their purchases | Make an offer, and withdraw it |
| A maker | The board. For the quilts that she has a share in: the shares, who has agreed, and the offers, every maker's answers and the sales, with why one was cancelled. How her own lines stand, and the payments to her | Agree to her own share, and say how much of it she would give up for an offer |
| A coordinator | Everything | List, edit and take down quilts, confirm or decline offers, record and void payments, cancel sales, invite people, and give roles to others or disable them, even other coordinators. She may be a maker too |

1. Buyers never see the shares, who has agreed to them, the concessions, whether the gap has been
   closed, anything about payments to makers, a payment's note, or a reason for voiding or
   cancelling. (src/secrecy.stet)
2. A maker sees no payment but those to her, and any that she made as a buyer, nor whether another
   maker has been paid. (`access.find_payment`, src/secrets.tests)
3. Only its buyer and the coordinators can open a receipt. (`access.find_purchase`)

### Accounts
4. Only a coordinator sets someone else's name. (`names_are_own`)
5. Nobody who is a maker or a coordinator ever becomes a buyer. (`nobody_is_made_a_buyer`)
6. Nothing that a buyer types, or has already saved, changes how the words and amounts beside it
   read, on any screen. (src/direction.tests)

### Quilts
7. Only a coordinator lists or changes a quilt, except that the last agreement ends its wait.
   (`coordinators_list`)
8. A quilt's asking price is the total of its shares. (`prices_add_up`)
9. Once a quilt has had an offer, its shares never change. To reprice it, the coordinator takes it
   down and lists it again. (`shares_are_fixed`)

### Agreements
10. Only a maker herself agrees to her share. Her agreement stands until her amount changes or she's
    taken off the quilt, and she can't take it back. Shares that were listed before makers were
    asked count as agreed. (`agreements_are_own`, `agreements_stand`)
11. A quilt that isn't sold or taken down is for sale exactly when nobody's agreement is missing.
    Only a quilt that's for sale takes an offer or is sold. (`quilts_wait_for_makers`,
    `may_be_made`, `sold_quilts_were_for_sale`)

### Offers
12. Only a buyer makes an offer, in their own name and for no more than the asking price. Its amount
    never changes. (`offers_are_buyers_own`)
13. Only its buyer withdraws an offer, and an offer that has closed stays closed.
    (`offers_close_once`)
14. An offer lapses seven days after it's made. (`offers_lapse_on_time`)
15. A quilt that's sold or taken down has no open offers, and that ends no other quilt's.
    (`offers_end_with_quilt`, `offers_end_truthfully`)
16. Only an offer that's declined is given a reply. (`replies_come_with_declining`)

### Concessions
17. Nobody can concede on another maker's behalf, not even a coordinator. (`concessions_are_own`)
18. A maker can't volunteer more than her share, or answer an offer that has closed.
    (`concessions_fit`)

### Sales
19. Only a coordinator confirms a sale. A quilt has at most one that isn't cancelled, and a sale's
    figures never change. (`sales_are_confirmed`, `sales_are_recorded`)
20. No maker loses more than she volunteered for that particular offer. (`nobody_loses_more`)
21. The final shares add up exactly to the sale price. (`sales_add_up`)
22. The reduction is spread in proportion to what each maker volunteered, to within a cent.
    (`sales_are_in_proportion`)
23. No quilt is sold to a disabled buyer, and no sale brings down the share of a maker who is
    disabled when it's confirmed. (`buyers_are_enabled`, `disabled_makers_lose_nothing`)
24. A sale keeps the quilt's title and the buyer's name as they were when it was confirmed, for its
    receipt. (`sales_keep_headings`)

### Payments
25. Only a coordinator records or voids a payment, and who did it and when are kept. A payment is
    never edited or erased. It's voided whole and for good, with a reason, and then counts for
    nothing. (`payments_are_kept`)
26. Only buyers' payments are numbered: from 1, across the whole collective, in the order that they
    were recorded. A number never changes, and never goes to another payment, even if its own is
    voided. (`new_payments_go_last`, src/numbering.stet)
27. A buyer's payment is at least a cent. Those that aren't void add up to what's shown as paid, on
    the receipt and everywhere else, and that never exceeds the sale price. (`paid_in_adds_up`,
    `buyers_pay_within_price`)
28. No sale ever pays out more than its buyer has paid in. A maker's line is Awaiting buyer until
    the whole price is in, and then Due until she's Paid, or Paid at once if her final share is $0.
    Only a Due line takes a payment, which is exactly her final share. A buyer's payment isn't
    voided while a payment to a maker for that sale stands. (`makers_are_paid_what_is_due`,
    `paid_out_stays_paid_in`, src/solvency.stet)

### Cancelled sales
29. Only a coordinator cancels a sale, for good, with a reason, and while none of its payments
    stands. Who did it and when are kept. Its lines are then Cancelled, count in no total and take
    no payments, and its quilt is back on the board. (`cancelled_sales_are_kept`)

### Mail
30. No email arrives after a later one that it contradicts. Each person's mail about offers, shares
    and payments goes out one at a time, in the order that things happened, and trouble with one
    address holds up nobody else's. (`mail_keeps_its_order`, src/mail_model.tests)

## Other rules that a user would notice

### Accounts and names
- A buyer who has an open offer can't be given another role. Before any other buyer is, People warns
  that it can't be undone. A buyer who is made a maker can still open her receipts and /my-offers,
  though her menu no longer leads there.
- Withdrawing an invitation that was never accepted removes the account, so its address can then be
  a buyer's. It can't be withdrawn while she has a share.
- Disabling a buyer declines their open offers for good, with no reply, and People asks first if
  they have any. An offer that an earlier release left open can be confirmed once they're enabled
  again.
- A disabled maker's shares and answers are kept, and she only stops a sale that would cost her
  something. Then the coordinator is told who she is, and the buyer is told nothing. The offer stays
  open and ready, and can be declined, or confirmed once she's enabled.
- A coordinator sees the email addresses of makers who have the same name. Her lists of payments and
  balances compare buyers too. Makers see names alone.
- Case, spacing and characters that don't show make no difference between names. A name that has an
  @ in it, or nothing that shows, always comes with its address.
- A name is saved as it's typed. It's shown without the marks that set the direction of text, and
  with a space for any control character or line break.

### Quilts and agreements
- Amounts are in US dollars and cents. A quilt has up to 50 makers, and costs up to $1,000,000. Its
  title has up to 80 characters and its story up to 2,000, and each side is 1 to 300 inches.
- A maker has one share in a quilt, however many of the three jobs she did.
- Makers aren't named on the board, since the price of a quilt with one maker would give away her
  share. The coordinator can credit them in its story.
- The page shrinks a quilt's photo to 1,600 pixels, which also drops the place where it was taken.
- A maker who is added, or whose amount goes up or down, has to agree afresh, even if it's changed
  back. Agreeing twice does no harm. A coordinator who has a share, and an invited or disabled
  maker, are waited for like anyone else.
- A waiting quilt can be taken down, and its makers can still agree. That doesn't put it back, and
  putting it back doesn't skip the waiting.
- Waiting lists the quilts that lack an agreement: her own for a maker, and all for a coordinator.
  Those that are taken down come last, and aren't counted as her turn.
- A link to a quilt works for anyone, even while it's waiting or taken down. A buyer sees its
  description and price, and that it isn't for sale.

### Offers and sales
- An offer of the asking price needs no concessions, and takes none.
- A buyer has one open offer on a quilt at a time, and may make ten offers in 24 hours, on all the
  quilts together.
- A clock that's wrongly a week ahead ends every open offer, and their buyers have to offer again.
- A new offer starts with no concessions, even if it's from the same buyer for the same amount.
- A maker may change her answer until the offer closes. The coordinator is stopped if an answer has
  changed since she looked.
- The coordinator may confirm before every maker has answered, once the gap is closed. She's told
  who hasn't.
- Other people are told that a quilt is sold, but not for how much.
- A cancelled sale's offer shows as "Sale cancelled". Its lines keep their figures in Sales and its
  spreadsheet, beside their state.

### Payments and receipts
- A payment is dated when it's recorded. A note or a reason has up to 500 characters, and a reason
  can't be blank.
- One payment to a maker covers the Due lines that the coordinator chooses, which start as all that
  were Due when she opened the form. One that comes Due later isn't added. If a chosen one is no
  longer Due, nothing is recorded.
- A coordinator may record a payment to herself, or one from or to someone who is disabled.
- Two payments of the same amount from a buyer both count, even if two coordinators meant the same
  check. A sale's screen lists its payments, so that one can be voided.
- A coordinator's lists of payments have each number, and it's the last column of her spreadsheet.
  Search finds a number along with whatever else has those digits, and Payment number finds it
  alone.
- In the spreadsheet of payments, a void one has its amount, but nothing under Received or Paid out.
- Each sale has a receipt, and an offer that never became a sale has none. It lists the buyer's
  payments in the order of their numbers, and doesn't say who recorded them. Its dates are in the
  reader's time zone. Once the sale is cancelled, it says that nothing is owed, and never "Paid in
  full".

### Mail
- A maker is emailed when she's added to a quilt or taken off, when her amount changes, when a lower
  offer needs her answer, when her quilt sells, and when a payment to her is recorded or voided.
- Coordinators are emailed each time an offer's gap is closed, and when the last maker answers and
  it still isn't.
- A buyer is emailed when a coordinator closes their offer, but not when it lapses. The buyer and
  the makers are emailed when a sale is cancelled. Mail about a payment or a cancellation has no
  amount.
- Nobody is emailed while their account is disabled, and that mail isn't sent later. If they miss
  any that way, their earlier mail that's still held up is dropped too, since it may have been
  overtaken.
- Mail waits out an outage, however long. An email that the relay refuses for good is given up. So
  is one that it has put off for three days, if the same person has later mail waiting behind it.
- Mail that was held up is dropped if it announces a sale that has since been cancelled, asks about
  an offer that has closed, or asks for a decision from someone who is no longer a coordinator.

# Reviews

## 2027-01-09, after receipts were added (93b7ff9)

I found two small bugs, both from invisible characters in a name. I found no wrong saved figure, no
lost payment, and no way for an outsider to open a receipt or a quilt's books.

### What I tried
- **The built server:** 3,000 payments on 108 sales from two coordinators at once, a kill partway,
  and the same requests again. Each was saved once and kept its number, and every receipt agreed with
  My offers and the coordinators' list. The full list took 33 ms. A data file cut short is refused.
- **Who gets in:** a visitor, another buyer and a maker at a receipt, a role or a session lost on an
  open screen, joining at an invited address, and two coordinators disabling each other at once.
- **The page:** lost, late and repeated requests, double clicks, reloads, stale dialogs, two people
  editing one listing, odd amounts, decimal commas, time zones, widths of 390, 800 and 1,280 pixels,
  and searching for a number above 1,000. A receipt of 40 payments prints cleanly to a three-page PDF
  from Chromium, even in dark mode. I tried no other browser.
- **Odd text and times:** control characters in a title's emails, formulas in the spreadsheet of
  payments, a mail outage, and the clock set back across a restart.

### Bugs, worst first
**1. A zero-width space stops two makers with the same name from being told apart.**
- Input: Ann ($300) and Bea ($220) made Evening Star, which is sold and paid for. Under Your account,
  Bea saves her name as `Ann` followed by U+200B, a zero-width space, which pasted text can carry.
- Right: both are shown with their email addresses. NOTES.md says so of makers who have the same name,
  and that "case and spacing don't make names different". The coordinator writes checks from these.
- Seen: Due to makers has "Ann, $300" and "Ann, $220", each with Pay…, and no address. Sales, and the
  names to choose from for a listing, have the same two Anns. A look-alike letter, such as a Cyrillic
  А, also gets no address.

**2. A buyer's name can make the coordinator's amounts read backward.**
- Input: Dot saves her name as `Dot` followed by U+202E, the right-to-left override, and offers $510.
  Anyone can join and do this.
- Right: "Sell Evening Star to Dot for $510?", or else the name is refused. A buyer shouldn't be able
  to change how the collective reads an amount.
- Seen: the question before the sale reads "Sell Evening Star to Dot?015$ rof", and the offer's
  heading "Dot015$ dereffo". On a $510 sale with $125 paid, the sale's screen reads "Dot.583$ sewo
  llits dna ,521$ diap sah", and her email address is backward too. The saved figures are right, and
  so are those that stand apart from her name.

### For the owner to decide
README.md or NOTES.md names each of these gaps. I tried them, and each could hurt someone.
- **A bounced check can't be recorded once a maker is paid.** Voiding it is refused, so the buyer's
  receipt still has nothing owed. The way round is to void payments that the makers really received.
- **Restoring a backup gives a printed number to another payment.** Gil's $25 was number 2. On a copy
  of the data from before it, Dot's $10 became number 2, with no warning. The ticket says that a number
  never goes to another payment.
- **A buyer can put any name on a receipt.** After paying, one renamed herself "Someone Else", and the
  receipt changed, for the coordinators too. Nothing on it says who she was at the sale.
- **A correction can give away a share.** Taking Cy off a quilt moved the price that a visitor sees
  from $600 to $520, which is her $80. The visitor isn't told whose it was.
- **A maker can be dropped without being told.** A quilt of Ann's and Bea's was taken down, listed
  again with all $520 for Ann, and sold. Bea got no email.
- **A maker can buy through a second account.** Ann offered $400 that way, and read Bea's concession
  from her own account. The sale was confirmed, with Bea bearing the whole gap.
- **A rival isn't told that a sale fell through.** Gil offered the asking price, and lost. After that
  sale was cancelled and the quilt was for sale again, his offer still stood as sold to someone else.

## 2027-01-09, a second look at the same code (70c6108)

I looked where the review above didn't, and found one bug, in mail that has been held up. I found no
wrong figure, lost data or leak. The code hasn't changed, so the two bugs above are still open.

### What I tried
I used the built server throughout, with a mail relay that could be made to fail, and Chromium.
- **Mail:** a relay that's down or slow, one recipient who is refused among others, and changes that
  are made while mail waits, including disabling and enabling its recipient.
- **Accounts:** odd addresses, a link or a session after disabling or a new password, two coordinators
  demoting each other at once, ADMIN_EMAIL naming an existing account, and Back after signing out.
- **Photos:** rotated, cut short, empty, SVG and 108 megapixels, leaving mid-upload, and a kill.
- **The page:** Back and Forward with a form half filled or a dialog open, one answer in two tabs,
  removing rows from a listing, markup in names and notes, Sales filtered by oddly named makers, long
  names on a phone, and an offer of a cent on a $1,000,000 share.
- **Size:** 1,500 quilts of up to 50 makers. The final shares of 1,000 sales matched my own arithmetic
  to the cent, and one payment covered 941 of them. The slowest screen was the board, at 3 seconds.
- **Other releases:** the one before receipts runs on today's data, and its payments are then
  numbered. The one before payments refuses that data, and so does a second server while it's in use.
- **Not tried:** `stet deploy docker` and out/backup, since this toolchain lacks the tool for them.

### Bugs, worst first
**1. After a short mail outage, a buyer's last email cancels a purchase that stands.** Makers are
misled in the same way about a sale, a share or a payment.
- Input: Dot has bought Evening Star for $510. The mail relay goes down, and Cora cancels the sale.
  After 100 seconds Dot buys the quilt again for $600, as in the ticket's case 4, and the relay comes
  back.
- Right: the last email that each person gets agrees with how things stand. Either the news comes in
  the order that it happened, or what has been overtaken is dropped. NOTES.md has that for the
  opposite case, where held-up mail about a sale is dropped once it's cancelled.
- Seen: Dot got "You offered $600 for Evening Star. It's yours!", and 24 seconds later "The collective
  has cancelled the sale of Evening Star to you." That text has no amount or date to show that it means
  the earlier sale, so she has every reason not to pay. Each maker got "Evening Star has sold for
  $600", and then that a coordinator has cancelled the sale "and put it back on the board".
- The same for a share: in that outage Cy was taken off Log Cabin, and put back 100 seconds later.
  She got "Please agree to your share", and then "You no longer have a share of Log Cabin", though
  the quilt is waiting for her to agree.
- The same for a payment: one to Ann was recorded in an outage, and voided 100 seconds later. She got
  "A payment to you was voided", and then "A payment to you was recorded", though none stands.

### For the owner to decide
NOTES.md names each of these gaps, and the review above doesn't. I tried them, and each could hurt
someone.
- **Disabling a maker locks in her concession.** Ann volunteered $50 of her $100, and was disabled.
  She couldn't take it back, the sale went through with her share at $50, and she got no email of it.
- **A quilt can be changed under an open offer.** With Dot's offer open, its title was changed, and
  its size from 60 × 80 to 10 × 10 inches. Nobody was emailed, and the sale was then confirmed.
- **Any stranger can fix a quilt's shares, and flood its makers.** Three accounts, at z+0@, z+1@ and
  z+2@example.com, each made and withdrew ten offers of a cent. Bea got 30 emails in a few seconds,
  and the shares could no longer be corrected without listing the quilt again.

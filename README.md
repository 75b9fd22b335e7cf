# Whose Share Comes Down

This is a sales board for a quilting collective. A coordinator lists each quilt with the share that
each of its makers is owed, and it goes on the board once they have all agreed. A buyer may offer
less than the total. Each maker then says how much of her own share she would give up, which is her
*concession*. If the concessions close the gap, the coordinator confirms the sale, and the gap is
spread in proportion to them. Buyers never see the shares or the concessions.

The app also records what each buyer has paid and what each maker has been paid, and gives the buyer
a receipt. It moves no money. NOTES.md has all the rules.

## Try it: from an empty board to a sale
With Stet installed, start the server from this folder:

    ADMIN_EMAIL=cora@example.com ADMIN_PASSWORD=choose-a-password stet run

When it prints `ready 8080`, open http://127.0.0.1:8080. It saves everything in data/, and until
mail is set up, it prints each email in the terminal. You'll play five people, so give each a
browser profile of their own, or sign out at /account between their turns.

1. **Cora invites the makers.** Press "Sign in or join", and sign in with the address and password
   above. Under People, invite Ann, Bea and Cy as makers, at ann@example.com, bea@example.com and
   cy@example.com.
2. **Each maker accepts.** Open the link that the terminal printed for her, set a password such as
   `a-good-password`, and sign in with it.
3. **Cora lists a quilt.** On the Board, press "List a quilt". Call it Evening Star, 60 inches wide
   and 80 long. Add Ann, who pieced it for $300, Bea, who quilted it for $220, and Cy, who bound it
   for $80. The asking price comes to $600. Press "Ask the makers to agree".
4. **Each maker agrees** to her share, under Waiting. The last one puts the quilt on the board.
5. **Dot makes an offer.** As a visitor, open Evening Star, and press "Sign in to make an offer" and
   then "Create an account". Join as Dot, at dot@example.com, with the code that the terminal then
   prints. Anyone who joins this way is a buyer. Offer $510, which leaves a gap of $90.
6. **Each maker answers.** Under Offers, open Dot's offer, and save the most that she would give up:
   $40 for Ann, $0 for Bea and $80 for Cy.
7. **Cora confirms the sale.** She opens the same offer, which says "The gap is closed, with $30 to
   spare." Press "Confirm the sale", and then "Sell it".

The makers volunteered $120 and only $90 was needed, so each gives up three quarters of what she
said.

| Maker | Share | Volunteered | Comes down by | Final share |
|-|-|-|-|-|
| Ann | $300 | $40 | $30 | $270 |
| Bea | $220 | $0 | $0 | $220 |
| Cy | $80 | $80 | $60 | $20 |
| Together | $600 | $120 | $90 | $510 |

On that same screen, Cora records Dot's payments, opens the receipt, or cancels the sale if it falls
through. Once the whole $510 is in, Payments shows the three makers as due, and she records paying
them there. Dot finds her receipt under My offers.

## What's proved
A proof covers every input, where a test covers those that it tries. `stet prove` checks the proofs.

### Every change that the server saves keeps these rules
- **Shares.** Only a coordinator lists a quilt. Its price is the total of its shares, and those
  never change once there has been an offer.
- **Agreements.** No quilt takes an offer or is sold unless each maker has herself agreed to her
  share as it stands, or it was listed before makers were asked. Her agreement stands until her
  amount changes or she's taken off, and the quilt stops waiting as soon as all have agreed.
- **Offers.** An offer is made by a buyer in their own name, and its amount never changes. Only they
  can withdraw it. It lapses after seven days, or ends when its own quilt is sold or taken down, and
  once closed it stays closed. No account is ever changed back to a buyer's.
- **Concessions.** Only a maker herself makes or changes her concession, within her share and while
  the offer is open.
- **Final shares.** No maker loses more than she volunteered for that offer, and one who didn't
  answer, or is disabled when it's confirmed, loses nothing. The final shares add up exactly to the
  price. Each loss is less than a cent from its exact proportion. An odd cent comes from whoever was
  rounded down the most, and in a tie, from the one who is listed first.
- **Sales.** Only a coordinator confirms a sale, of an open offer on a quilt that's for sale, and
  never to a disabled buyer. A quilt has at most one sale that stands. A sale's figures never
  change, and nor do the title and the buyer's name that it saves for its receipt.
- **Payments.** Only a coordinator records a payment or voids it, and none is edited or erased.
  Leaving out void ones, a buyer's payments never exceed the price. A maker is paid once for a sale,
  exactly her final share, and only while the whole price is in, so no sale pays out more than has
  been paid in. A buyer's payment keeps its number, and no two share one. That relies on each being
  saved after the last, which is checked on every call.
- **Cancelling.** Only a coordinator cancels a sale, with a reason and while none of its payments
  stands. The sale stays on record, and its quilt is no longer sold.

### A call that succeeds saves and sends the right figures
- A listing's makers and amounts, an offer's amount, a concession and a payment are saved as they
  were sent. A maker agrees to the amount that she was shown, and a sale has the answers and final
  shares that the coordinator was shown.
- An offer's screen is sent that offer's own shares, concessions, gap and final shares, under the
  right makers' names. The gap counts as closed exactly when the concessions cover it, and the
  answer that closes it asks for mail to the coordinators.
- Each line of Sales has a maker's final share of a saved sale, and the state that its payments give
  it.
- A receipt has its sale's title, name, date and price, and lists all of its buyer's payments and no
  others. It gives what's paid, and the rest as owed unless the sale is cancelled. That its payments
  add up to what's paid is checked on every call.
- Disabling a buyer declines just their open offers, and cancelling a sale changes no other offer.

### The secrets stay with the collective
- Whatever a buyer or a visitor is told, even in a refusal, comes only from people's names, the
  quilts, the offers and the total paid on each sale. The one exception is a receipt, which is only
  sent to its buyer or a coordinator, and has no share, note or reason in it.
- A quilt's description and a coordinator's reply are saved as typed, and only a declined offer has
  a reply. Confirming or cancelling a sale adds no words to its quilt or its offer, and recording or
  voiding a payment changes no name, quilt or offer.
- The check that guards a quilt's shares, agreements, concessions and sale admits only its makers
  and the coordinators. A maker's Sales has only her own lines, and her Payments only the payments
  to her.

### Where the proofs stop
- They trust Stet's store and sign-in, and that Stet keeps others out of a coordinator's calls. They
  say nothing of the page, of a call that panics, or of rows that an earlier release saved.
- Except on a receipt, they don't show that figures come with the right title or the right buyer's
  name. Nor do they cover any name in Payments, or the makers' names on a coordinator's screens,
  which the page looks up again to tell namesakes apart.
- The proof about buyers covers the calls that src/secrecy.stet lists, and leaves out signing in,
  photos, mail, ids and timing. Of a coordinator's calls, only those named above are shown to copy
  no secret to where a buyer can read it.
- A lapse is only final once a job has saved it. Until then, setting the clock back reopens the
  offer.

## What's only tested
`stet test` runs the tests, most of which play the real page or its calls against the real server.
They need Node 22.15 or later.
- **That the app does its job.** A server that refused everything would keep every rule above. So
  generated steps are compared with plain models of the agreements, the offers, the payments and the
  mail, in src/*_model.tests. That the lists leave nothing out, and that a lapse is saved on time,
  are tested too.
- **Everything on the page.** That includes the example's steps, the balances and totals, both
  spreadsheets, and the order and printing of a receipt. Accounts, photos and limits are only tested
  too.
- **The other secrets.** A buyer learns nothing of another's offers, or from an open page or the way
  an offer ends. A maker learns nothing of another quilt's shares, or of who else has been paid.
- **Mail.** The right people are mailed, in order, through outages and restarts. No email or log
  line has a share, a concession, a payment's note or a reason.
- **Names.** A coordinator can tell namesakes apart on every screen, and a maker is sent no address.
  No name or note turns the words and amounts beside it around.
- **Trouble.** The tests try screens that are out of date, people who act at once, lost replies,
  crashes, and data that earlier releases saved. Nobody ends up on both sides of an offer, even if
  their role changes as they make it.

Two rules aren't proved, but are checked as each change is saved: only a coordinator sets someone
else's name, and each person's mail keeps its order in the outbox. Nothing checks how long a reply
takes, or what a coordinator writes to a buyer. Chromium is the only real browser that has been
tried.

## What it can't prevent
- **A bounced check can't be recorded once a maker has been paid for that sale.** The payments to
  its makers have to be voided first. Each is voided whole, so any other quilts that it covered then
  have to be recorded again.
- **A coordinator can leave a maker out.** A maker is mailed if she's taken off a listing, but not
  if she was never on it, as when a quilt is listed again without her.
- **One person can have two accounts.** So someone who has seen the shares could make an offer from
  a second address. Offers are limited for each account alone, so a stranger with several can flood
  the makers with mail. Even one offer, however low, fixes the quilt's shares.
- **A quilt can be changed under an open offer.** Its description can be corrected at any time, even
  once it's sold. Its buyers aren't told, and their offers stand.
- **A rival isn't told that a sale fell through.** Their offer still shows as sold to someone else.
- **A little can be worked out from what's public.** A correction that moves the price by $80 may
  give away a share of $80, though not whose it is. A buyer can tell when the last maker has agreed,
  and from the gaps in their payments' numbers, how many payments others have made. While a maker's
  own line awaits the buyer, she knows that nobody has been paid for that sale.
- **A name can mislead.** It can be made of any words, and letters that only look alike count as
  different, so "Ann" with a Cyrillic А isn't told apart from "Ann" by her address. The receipt of a
  sale from before receipts kept their name and title shows today's, so it can change.
- **Someone's last email can be out of date,** if they missed mail while they were disabled, or the
  relay delays one that it has already taken.
- **Restoring a backup frees the numbers of later payments.** To keep the numbers on printed
  receipts, enter those buyers' payments again in the same order, void ones included, before any new
  one. They will have new dates.

## Where things are
AGENTS.md says how to work on the code.
- src/ is the server. Start at state.stet, which has the tables and lists the rules, rules.stet,
  which checks them, and access.stet, which says who may see what. A quilt then goes through
  listings, agreeing, buying, offers, deciding, and paying or cancelling.stet. It's reported by
  sales, ledger, balances and receipts.stet. Mail is put in the outbox by notices.stet, and sent by
  notice_mail.stet. The files rows, secrecy, solvency and numbering.stet are only for proofs.
- share/ is what the page uses too. There split.stet spreads the gap, offer_status.stet says when an
  offer is a sale, and names.stet says how names are shown and told apart.
- site/ is the page, which starts in site/src/app.stet. It uses Stet's look, data tables, dialogs,
  toasts, menus, combobox and uploads. It leaves out `MultiSelect`, since each chosen maker needs a
  row of fields and not a chip, and `zoomable`, since a photo is shrunk to about the size that it's
  shown at.

## Putting it online
For a hosting service, run `stet release --verify --target x86_64-linux-gnu` and then `stet deploy docker`, which adds a Dockerfile and out/backup. Ship everything in out/, and give it these settings. `stet doc DEPLOY BACKUPS` has the rest.
- HOST=0.0.0.0 serves other machines, and PORT is 8080 by default. HOSTS lists the names that people call it by, separated by commas, such as notes.example.com or a router's nas.lan or nas.fritz.box. The server refuses any other, apart from an address or a local name such as localhost.
- STET_BEHIND_PROXY=https says that a proxy in front of it handles TLS. With no proxy, as on a local network, set it to `none`. Passwords and cookies then travel unencrypted.
- DATA is the folder that it saves in, which has to be on a disk that lasts. After the first start, set DATA_THERE=1, so that it won't start empty if that disk is missing. Back it up with `out/backup --from FOLDER --to NEW_FOLDER`, and never with cp.
- ADMIN_EMAIL and ADMIN_PASSWORD add a coordinator. Use an address that's yours, since its mail can reset the password. If no coordinator can sign in, a new address adds another.
- SMTP is the mail relay's HOST:PORT, and SMTP_LOGIN is user:password@HOST if it needs a login. MAIL_FROM is the sender's address, and SITE_URL is where a mail's links lead.

`stet deploy docker` and out/backup haven't been tried with this app, so try a backup before you rely on one.

**Back up before each new release, since going back can take that backup.** An earlier release won't start on data that has something it doesn't know of, such as an agreement, a payment, a cancelled sale, a receipt's saved name or waiting mail. Don't force it to drop those, since it could then sell shares that nobody agreed to. A new release opens the earlier data, and sends any mail that was left held up.

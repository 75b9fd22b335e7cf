# Whose Share Comes Down

A quilting collective's sales board. Each quilt is listed with what its makers are owed, and goes on
the board once each has agreed to her share. A buyer may offer less than the total, and each maker
then says how much of her own share she would give up. If that closes the gap, the coordinator
confirms the sale, and the gap is spread in proportion to what each volunteered. Coordinators then
record what the buyer has paid and what each maker has been paid, or cancel a sale that falls
through. The app keeps those records, and moves no money. Each sale has a receipt, which its buyer
can print. NOTES.md has the rules.

A receipt keeps the buyer's name and the quilt's title as they were when the sale was confirmed.
**Sales from before receipts kept those still show today's name and title,** so theirs can change.

**A buyer's payment can't be voided while a payment to a maker for that sale stands.** So if a buyer's
check bounces after the makers were paid, the app can't show that until their payments are voided.
Each is voided whole, even if it covered other quilts too, and those then have to be recorded again.

There are three things that it can't know:
- **Who really made a quilt.** A coordinator could leave someone out of a listing. A maker is mailed
  if she's taken off one, but not if she was never on it, as when a quilt is listed again without her.
- **Who is behind an address.** Nothing stops a person from joining under a second one, so someone
  who has seen the shares could still make an offer that way.
- **Which letters only look alike.** A coordinator is shown the addresses of makers who have the same
  name. But "Ann" with a Cyrillic А counts as a different name from "Ann", so neither gets one.

## Starting it
    ADMIN_EMAIL=you@example.com ADMIN_PASSWORD=choose-a-password stet run --watch

Open http://127.0.0.1:8081 and sign in as that coordinator. Invite the makers under People, and list
a quilt from the board. Its makers agree to their shares under Waiting. Anyone who joins by
themselves is a buyer. Until mail is set up, `stet run` prints each email, with its link or code.
Coordinators can disable each other, or make each other makers.

Record a buyer's payment, open the receipt, or cancel a sale, on that sale's screen. Payments shows
who still owes, who is due and what the collective holds. Pay the makers there, void or download any
payment, and find one by the number that a buyer quotes. Only buyers' payments have numbers.

`stet test` runs the tests, and `stet prove` checks the proofs. The tests and `--watch` need Node
22.15 or later.

## What's proved
These hold for every change that the server can make, and are also checked as each one is saved
(src/rules.stet).
- No quilt takes an offer or is sold unless each of its makers has herself agreed to her share as it
  stands. A share that's new, or whose amount changes, isn't agreed until she agrees to it afterward.
  Shares that were listed before makers were asked count as agreed.
- A maker's agreement stands until her amount changes or she's taken off the quilt. A quilt stops
  waiting as soon as all its makers have agreed. No maker can put back a quilt that's taken down.
- No maker loses more than she volunteered for the offer that was accepted. One who didn't answer
  loses nothing.
- No sale brings down the share of a maker who is disabled when it's confirmed.
- The final shares add up exactly to the sale price.
- In a saved sale, each maker's loss is less than a cent from her exact proportion. An odd cent
  comes from whoever was rounded down the most, and in a tie, from the one who is listed first.
- Only a maker herself can make or change her concession. It's within her share, and the offer is
  still open.
- Only a coordinator lists a quilt or confirms a sale. A quilt is sold only while it's for sale and
  the offer is open, and never to a disabled buyer. It has at most one sale that isn't cancelled, and
  a sale's figures never change.
- A sale saves the quilt's title and the buyer's name as they are when it's confirmed. Those never
  change, even if it's cancelled.
- Only a coordinator cancels a sale, for good, with a reason, and while none of its payments stands.
  The sale is kept, with who cancelled it and when, and its quilt is no longer sold or taken down.
- Only a coordinator records a payment, and it keeps who and when. It's never erased, and never
  changes but to be voided once, by a coordinator, with a reason.
- What a buyer has paid is the total of their payments that aren't void. A payment is only taken for
  a sale that stands, and never brings that total above the price.
- A maker is only paid for a sale that stands and whose whole price is in, and she's paid exactly her
  final share. Unless that payment is voided, she can't be paid for the sale again, and none of its
  buyer's payments can be voided.
- No change gives an account the role of buyer, so a maker's or a coordinator's never goes back to it.
- A quilt's price is the total of its shares, and they never change once there has been an offer.
- An offer is made in its buyer's own name, by someone who was a buyer when they sent it, and its
  amount never changes. Only they can withdraw it, and once it has been closed it stays closed.
- An offer lapses seven days after it's made, by the server's clock.
- Selling a quilt or taking it down leaves it no open offers, and it gets none while it isn't for
  sale. An offer is only closed as sold to someone else, or as taken down, if its own quilt was.

These are proved of all the payments together.
- No sale ever pays out more than its buyer has paid in (src/solvency.stet).
- A buyer's payment keeps its number, and no two have the same one (src/numbering.stet). This relies
  on each new payment being saved after the earlier ones, which is checked on every call.

These are proved of the server's calls, when they succeed.
- A receipt is only sent to its buyer or a coordinator, and only for an offer that became a sale.
- A receipt has the title and the name that its sale saved, or today's if it saved none. It has the
  sale's date and price, and whether it's cancelled. It lists every payment from the buyer for that
  sale and no other, each with its number, date and amount, and whether it's void.
- A receipt gives what the buyer has paid, and the rest of the price as owed, or nothing if the sale
  is cancelled. That its payments add up to what's paid is checked on every call.
- A maker's agreement is only taken if the amount that she sends back is her share, and it counts for
  that quilt alone. Correcting a listing agrees to nothing, even the coordinator's own share.
- Disabling a buyer declines each of their open offers, adds no reply, and changes no other offer.
- A concession is saved as the maker typed it, for that offer alone, and no other call can write
  one. An offer's amount, and a listing's makers and amounts, are saved as they were sent too.
- An answer that closes the gap asks for mail to the coordinators. Sending it is only tested.
- A sale only goes through if the makers' answers are still those that the coordinator confirmed,
  and it pays the final shares that were shown for those answers.
- An offer's screen is sent that offer's own shares, concessions, gap and final shares, each under
  its maker's name. Once it's accepted, the final shares are its sale's, even if that's cancelled.
- An offer's gap counts as closed exactly when its concessions add up to at least the gap.
- Each line of Sales is sent with a maker's name, her final share of a saved sale, and the state that
  the sale's payments give it. A maker is sent only her own lines.
- A buyer's payment is saved for the sale and the amount that were sent, and a maker's for just the
  lines that were chosen. A payment's note, and the reason for voiding it, are saved as typed.
- Cancelling a sale changes no other offer, and nothing about its quilt but whether it's sold.

These are proved of the secrets.
- Whatever a buyer or a visitor is told, even in a refusal, comes only from people's names, the quilts,
  the offers and the total paid on each sale (src/secrecy.stet). It never comes from a share, an
  agreement, a concession, or the record of a sale or a payment. The one exception is a buyer's own
  receipt, which has only what's listed above. That a buyer can't see another's offers or totals is
  only tested.
- Recording or voiding a payment changes no name, quilt or offer, and paying a maker changes no
  buyer's total or number. The reason for cancelling a sale isn't added to its offer or its quilt.
- A maker's list of payments has only those to her.
- Listing or correcting a quilt saves its description as it was typed, and declining an offer does
  the same for the reply. A sale changes its quilt only to mark it sold, and only an offer that's
  declined is given a reply. So nothing from the books is added to those words.
- The check that guards a quilt's shares, agreements, concessions and sale admits only its makers
  and the coordinators. The one for a payment admits only the coordinators and the maker who was
  paid (src/access.stet). Only the rules, the mail to makers and receipts can go around the first,
  and a receipt gets just the sale's date, title and name, and its buyer's payments, without notes or
  reasons.

### Where the proofs stop
- They trust Stet's store and sign-in, and that Stet keeps others out of a coordinator's calls. They
  say nothing of a call that panics, of the page, or of rows that an earlier release saved.
- Except on a receipt, they don't show that figures come with the right quilt's title or the right
  buyer's name. Nor do they cover the makers' names on a coordinator's screens, or any in her
  Payments, which the page looks up again to tell people apart.
- For makers, they cover just the two checks in src/access.stet, and her own Sales and Payments. That
  no other reply tells her of another quilt's shares, or who else has been paid, is only tested.
- The proof about buyers covers the calls that src/secrecy.stet lists, so a new one has to be added.
  It leaves out signing in, photos, mail, ids and timing. Beyond the calls named above, it
  doesn't show that a coordinator's call never copies a secret to where a buyer can read it.
- The proofs go by accounts. An invitation that was never accepted can be withdrawn, and its address can
  then be a new buyer's.
- A lapse is final once it's saved. That a job saves it on time is only tested, and until then,
  setting the server's clock back would reopen the offer.
- A quilt's price, and whether it's waiting, aren't secret. So a buyer can tell when the last maker
  has agreed, and by how much a correction moved the price. One whose offer is accepted can of course
  tell that its gap was closed.
- From the gaps between their numbers, a buyer can tell how many payments other buyers have made.
- Restoring a backup forgets the payments that were recorded after it, and so frees their numbers.
  To keep the numbers on printed receipts, enter the buyers' payments again in the same order, void
  ones included, before any new one. They will have new dates.
- A maker can work out a little from the rules: while her own line awaits the buyer nobody has been
  paid for that sale, and once it doesn't, a final share of $0 counts as paid.

## What's only tested
- That a call which should work does, and that the lists of waiting quilts, offers, sales and payments
  leave nothing out. src/offer_model.tests, src/agreement_model.tests and src/payment_model.tests compare
  generated steps with plain models. The first includes setting the clock back.
- The figures in the list of payments, what each buyer is shown to owe, what's due to each maker,
  what the collective holds, the totals in Sales, and both spreadsheets.
- That a receipt's payments are oldest first, each once, and that My offers and the coordinators'
  lists and spreadsheet have the same totals and numbers. How a receipt prints.
- That no other reply, and no open page, tells a maker whether another has been paid, and that a
  buyer's list of offers has only their own totals (src/secrets.tests, src/access.tests).
- That a waiting quilt is left off the board, that its makers are shown the right shares and
  agreements, and that each is mailed when she's asked or taken off.
- That data from before makers were asked opens with its quilts still for sale, that a sale
  from before payments were recorded opens with none, and that earlier payments are numbered in
  order (src/earlier_data.tests). That an earlier sale's receipt still opens.
- That a buyer learns nothing from how an offer ends, from an open page, or about a rival's amount,
  and that another quilt's maker learns nothing from a reply (src/secrets.tests).
- That no email or log line has a share or a concession, and that the right people are mailed of a
  payment or a cancellation, with no amount, note or reason (src/notices.tests).
- That each person's mail arrives in order through outages and restarts, that news which still holds
  isn't lost, and that one address holds up no other (src/mail_model.tests). That includes mail that
  an earlier release left held up, which is put in order by the time that it was queued.
- That a refused sale names the disabled makers who would lose, and tells its buyer nothing.
- That nobody ends up on both sides of an open offer, even if their role changes as they make it.
- Screens that are out of date, people acting at once, lost replies, crashes and restarts.
- That no name or note turns the words and amounts beside it around, and that a name loses nothing
  else when it's shown (src/direction.tests). The proofs mean a name as it's shown. A name can still
  be made of misleading words.
- That a coordinator can tell namesakes apart on every screen, whatever unseen characters they use,
  and that a maker is sent no address (src/namesakes.tests). That every coordinator is mailed.
- Accounts and roles, the limits on offers, the photos, and all that the page shows or sends.

## What's only checked at run time, or not at all
- That only a coordinator sets someone else's name is checked as each change is saved.
- That mail joins the end of its recipient's line, and leaves from the front, is checked likewise. The
  order only holds as far as the relay, which could still delay one email that it has taken. Someone
  who was disabled for a while has missed that time's mail, so their last email can be out of date.
- Nothing checks how long a reply takes, or what a coordinator writes to a buyer.

## Where things are
- src/ is the server. Start at state.stet, rules.stet and access.stet. A sale then goes through
  listings, agreeing, buying, offers, deciding and paying.stet, and is reported by sales, ledger,
  balances and receipts.stet. rows, secrecy, solvency and numbering.stet are only for proofs. Mail
  is put in the outbox by notices.stet, and sent by notice_mail.stet.
- share/ is what the page uses too, such as split.stet, which spreads the gap.
- site/ is the page, which starts in site/src/app.stet. It uses Stet's look, data tables, dialogs,
  toasts, menus, combobox and uploads. It leaves out `MultiSelect`, since each chosen maker needs a
  row of fields and not a chip, and `zoomable`, since a photo is shrunk to about the size that it's
  shown at.

## Putting it online
For a hosting service, run `stet release --verify --target x86_64-linux-gnu` and then `stet deploy docker`, which adds a Dockerfile and out/backup. Ship everything in out/, and give it these settings. `stet doc DEPLOY BACKUPS` has the rest.
- HOST=0.0.0.0 serves other machines, and PORT is 8080 by default. HOSTS lists the names that people call it by, separated by commas, such as notes.example.com or a router's nas.lan or nas.fritz.box. The server refuses any other, apart from an address or a local name such as localhost.
- STET_BEHIND_PROXY=https says that a proxy in front of it handles TLS. With no proxy, as on a local network, set it to `none`. Passwords and cookies then travel unencrypted.
- DATA is the folder that it saves in, which has to be on a disk that lasts. After the first start, set DATA_THERE=1, so that it won't start empty if that disk is missing. Back it up with `out/backup --from FOLDER --to NEW_FOLDER`, and never with cp.
- ADMIN_EMAIL and ADMIN_PASSWORD add a coordinator. Use an address that's yours, since its mail can reset the password. If no coordinator can sign in, a new address adds another.
- SMTP is the mail relay's HOST:PORT, and SMTP_LOGIN is user:password@HOST if it needs a login. MAIL_FROM is the sender's address, and SITE_URL is where a mail's links lead.

A release from before makers agreed to their shares won't start on data that has any agreement or waiting quilt, so going back to one takes a backup. Don't force it to drop them, since it could then sell shares that nobody agreed to.

A release from before payments were recorded won't start on data that has a payment or a cancelled sale, so back up before this one too.

A release from before receipts kept their name and title won't start on data that has a newer sale or any mail waiting, so back up before this one as well. Mail that such a release left held up is still sent.

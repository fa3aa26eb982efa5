# Halves

Halves is a web app for a freight forwarder and its partner office overseas, who split the profit on each shipment equally. Each office enters what it quoted, what it paid and what it collected from the customer, and accepts or declines the other's quote. If an office pays more than it quoted, that *overrun* stays with it, unless the other agrees to share it. The app nets each month's shipments into one amount that one office owes the other, and a manager closes the month.

NOTES.md has the rules that must always hold, and the smaller ones that this page leaves out.

## From starting the server to a closed month
You need Stet, and Node 22.15 or later. Run this at the top of the project. It saves its data in the folder data/, and the example needs that not to exist yet.

    ADMIN_EMAIL=ann@example.com ADMIN_PASSWORD=try-halves-today stet run

Ann works at the forwarder in Hamburg, and Wei at its partner in Shanghai. Give each their own browser, or open a private window for Wei.

1. As Ann, open http://127.0.0.1:8080 and sign in as `ann@example.com`, with the password `try-halves-today`. The app calls this first account "Admin".
2. Go to "Offices". Name the forwarder's office Hamburg and the partner office Shanghai, and press "Save".
3. Go to "People" and press "Invite its admin". Enter Wei and `wei@example.com`, and press "Invite". The server prints the invitation in your terminal, in place of mailing it.
4. As Wei, open the link in that invitation, choose the password `wei-tries-halves`, and press "Set password". Press "Sign in with it", and sign in.
5. As Ann, go to "Shipments" and press "Book a shipment". Give it the reference HAM-1 and the customer Nordic Tools. It goes from Ningbo to Bremen, and departs on 10 November 2026. Press "Book it".
6. Press "Enter figures" and "Add a charge". Name the charge Handling, and enter 400 as quoted, 400 as paid and 3000 as collected from the customer. Press "Save figures", "Save this quote" and "Mark as final".
7. As Wei, open HAM-1 from "Shipments", and enter figures in the same way. His charge is Freight, with 2000 as quoted and 2450 as paid, and he collected nothing. Mark them as final too.
8. As each of them, press "Accept the quote" and "Accept it".
9. As Ann, go to "Statements" and open November 2026. Press "Close the month" and "Close it".

The closed statement says **"Hamburg owes Shanghai $2,300.00"**. The customer paid 3,000 and the two quotes come to 2,400, so each office's half of the profit is 300. Hamburg holds the customer's money, so it owes Shanghai that 300 and the 2,000 that Shanghai quoted. Shanghai bears its overrun of 450 alone.

The example leaves out a few things that an office can do:
- It can ask the other office to share an overrun.
- It can decline a quote. The shipment then waits, with no deadline, until it accepts that quote, a lower one or a requote, or the author lowers the quote to zero.
- It can ask for a higher quote, which is a *requote*.
- It can *propose* a change to a booking that has been quoted for. The other office may answer with a requote, which is then its *price* for the change.
- It can correct its figures after a close, and the difference goes on the next statement.
- It can rename a customer on all of its bookings at once.

## What's proved
`stet prove` shows that the server keeps the rules below, whatever it's sent. Nothing on the page is proved, so "shown" here means what the page sent as shown. Where a rule says that a call is allowed, that call can still fail for its size, as "Known limits" says.

**The split** (share/split.stet and src/model/shipment.stet)
- What one office is due is what the other owes, in a profit or a loss. That holds for a correction and a month's sum too.
- No cent is made or lost. The two halves are equal, but for an odd cent, which goes to the booking office.
- A saved shipment's split follows from each side's charges, with an unpaid one counted at its quote. An office's cost is shared up to its quote and what was agreed, and it bears the rest alone.
- Once an office has given its quote and spent all of that, no edit of its charges costs the other office anything. Agreeing to share an amount costs at most half of it, rounded up.

**Figures and quotes** (src/quotes.stet, src/sides.stet and src/rules/quotes.stet)
- Only an office changes its own figures, and it can't raise their quoted total once that's given. The other office can only put in place the waiting requote, which keeps what was paid and collected, and opens the side. Apart from that, it can only open the side by restoring the shipment. Final figures are all paid.
- A first quote is only saved for the mode, route and month that were shown.
- Only the other office accepts or declines a quote, and only while the shipment isn't canceled and the quoted charges, mode, route and month are as shown. It can then accept any quote above zero that isn't accepted yet, unless its limit is higher than was shown. Neither answer changes anything else in the shipment, and an accepted quote stays so.
- An earlier agreement to share still counts on top of a quote, up to the overrun that's left, and the two make its *limit*. Once a quote, a requote or a price is accepted, they come to no more than the limit that was shown. Nor does the part of its author's cost that's shared.

**Requotes** (src/requotes.stet and src/rules/quotes.stet)
- An office only requotes for itself. A requote saves just the charges that were asked for, which have a higher total, and changes nothing else in the shipment. A price is saved for just the change that was shown.
- Only the other office accepts a requote, and only if that, the old quote, and the mode, route and month are as shown. The quote becomes just that requote. The shipment's details only change with a price, to those that it's for, and a price is never accepted without that change.
- The limit that's worked out for a waiting requote is just the one that accepting it gives.
- Declining or withdrawing ends the requote that was shown, and changes nothing else in the shipment. A requote also ends when its quoted charges change or the shipment is canceled, and a price ends with its proposal.

**Overruns** (src/overruns.stet and src/rules/overruns.stet)
- The other office can agree to share an overrun just when the amount that it was shown is still the part that isn't shared. The agreement then grows by just that amount.
- Only the other office raises what's shared. Nobody takes an agreement back, and it only falls as far as its overrun does. It always lies between zero and the present overrun.
- Only Agree runs the code that shares an overrun, and only Accept the code that accepts a quote or a requote.

**Bookings and proposals** (src/proposals.stet and src/rules/bookings.stet)
- A booking is only edited or canceled by its office, or just as that office proposed. Once it's settled, only its customer's name can change. No shipment is deleted.
- Once the other office has quoted, collected anything or accepted the booking office's quote, the booking office can't change the mode, route or month of departure alone. The other office has to make the change, or have named a price for just that one. Once either has quoted, the booking office can't cancel alone.
- Only the booking office proposes, and a proposal ends when the booking changes or is settled.
- Only the other office accepts a proposal, and only the waiting one that it was shown. That makes just the proposed change, and touches nobody's figures. Declining or withdrawing ends the proposal and any price for it, and changes nothing else in the shipment.
- If a shipment's reference changes after the booking office has quoted, no other shipment can take the old one.
- A canceled shipment has nothing paid or collected on it. Restoring it opens both sides, and only its own office marks a side final. So it's only settled once both have done that since.

**Renaming a customer** (src/customers.stet)
- A rename is allowed just when the renamer's office booked the shipment, and its customer's name is still as shown.
- Each of that office's bookings gets the new name, if its customer reads the same and it has no proposal waiting. No other shipment is touched.
- It changes nothing else in them, apart from remembering the old name for their closed statements.

**Statements** (src/closing.stet and src/rules/statements.stet)
- A shipment is ready just when it isn't canceled, has something left to settle, and both sides are final, with quotes that are accepted or come to zero. An office's cost is then shared only up to an accepted quote and what was agreed.
- A month can be closed just when it has ended, and is the earliest that has a ready shipment. Only a manager closes it, and any manager whose screen is up to date may. No month is closed after a later one.
- A close takes every ready shipment of its month, and no other. Each line is what was left to settle of its shipment, at its final figures. The amounts due on a shipment's lines add up to what it was last settled at.
- The statement has just the totals that the manager was shown, and each is the sum of its lines. Its amounts never change.
- The offices' names that are kept for a closed month never change. No call saves names for a month before it's closed, so those are the ones from its close. Renaming a settled shipment's customer never changes the name that's kept for a closed month.
- Only a manager of the office that's due confirms a payment, which is then never removed or rewritten. A close or a payment bears the name of whoever made it, and the time.

**Offices and people** (src/people.stet and src/rules/offices.stet)
- Only an admin names the offices, and the currency is fixed once there's a shipment.
- Nobody's account moves to the other office, and only an admin or an office's own manager adds or removes its people.
- Once an office has an admin who can sign in, the calls that invite to it, withdraw its invitations and give its roles all refuse anyone outside it. Only someone's own office disables or enables them, and no other call does that.

**The history and notes** (src/rules/history.stet and src/access.stet)
- A shipment's history is only added to, with the true author, office and time.
- Only an office writes its own notes. Only one function can open a note, and it only opens those of the reader's own office.

The rules in src/rules/ are also checked on every save. One of them is only checked, and not proved: no other call changes an office's people from outside, once it has an admin. The proofs don't cover rows that another release saved, which are checked against `State.invariants` when the server starts on them.

## What's only tested
`stet test --scripts` runs the tests. Nothing proves any of these:
- **The page.** All of it is only tested. That includes that it sends what it showed, that a question has the right limit, and that screens and spreadsheets have the saved amounts and names.
- **Valid requests.** Tests show that those are accepted, where no rule above says so. One such is a requote whose limit hasn't risen.
- **Consent by accident.** Tests show that nothing else that an office does has the effect of Accept or Agree, or carries out a proposal.
- **Quotes and overruns.** Tests show that lowering a declined quote asks for an answer again, and which office may decline or withdraw a requote. They also cover asking to share an overrun, and declining that.
- **Bookings.** Tests show which edits work at once, that a proposal holds what was typed, and which office may decline or withdraw one. They also show that restoring a shipment changes nothing but what's said above.
- **Names.** Tests show which references and customers read the same, and that two shipments don't have one reference at once. They also cover the count and the list that a rename reports.
- **Statements.** Tests show when a month ends, and that a close is refused if its lines have changed but its totals haven't. They also cover a statement's warnings, and that a customer's name on it is the one from the day of the close.
- **The history and the overview.** Tests show that each change gets an entry, and which office a shipment needs and for what.
- **People.** Tests show who may read what, who may change whom within an office, and just how an office with no admin gets one.
- **Bad timing.** Tests cover screens that are out of date, races, lost replies and crashes. They show that a crash saves all of a close or a rename, or none of it.

Most of the tests are scenes, which play the real page against the real server. These go further:
- src/slow_model/ compares generated histories with plain books after each step. They have up to four charges a side, some unpaid, with answers to quotes and their limits, requotes, prices, agreements, corrections, edits of the booking, cancellations and restores, proposals, renamed customers and offices, and closes.
- Other generated tests cover changes to the accounts, spellings of a name, changes of reference, and what the history shows of an edit.
- Three leak tests show that no reply tells the other office what a note says or which shipment has one, or tells a clerk an email address.
- test/busy_month.py runs a month of 1,000 shipments through the built server. The saved_*.py scripts start it on data that four earlier releases wrote.
- test/readable.py has Chromium measure each amount and reference on the screens, and the label or heading of each amount in a table. It reads as both offices, with the largest figures in dirhams, at eight widths from 360 pixels and on A4. A statement has to fit the sheet as it is, and the other screens once Chromium has shrunk them. slow/each_currency.sh does that in every currency, and isn't part of `stet test`. No other browser is tested.
- test/statement_labels.py checks that each amount on a statement's line has the right label, in an open month, a closed one and a correction.

## What's taken on trust
- **Stet's libraries.** The proofs assume that those for the store and for accounts work as their authors say.
- **An office's first admin.** The other office's admin chooses them, and the app can't tell whose address that is. Accounts and invitations from earlier releases stay too, whoever added them. So a new admin should read the People screen, and disable or withdraw anyone whom they don't know.
- **Whoever runs the server.** They can read and change the data, and add an admin to the forwarder.
- **An office's own admins.** Each can demote or disable any other there.
- **The figures and the cargo.** The app can't tell whether a figure is true, or when the same cargo is booked under two references. What was paid and collected needs no answer, and quotes that earlier releases saved count as accepted.

## Known limits
- Between two Arabic names, the arrow points the wrong way.
- A Turkish name in capitals, such as "YILDIZ" for "Yıldız", counts as another name.
- A rename is refused once if the customer changed while its shipment's screen was open.
- An office's name of 24 wide letters makes the page scroll sideways on a phone.
- The store refuses a change of over 64 MiB, such as closing or renaming 5,000 shipments with the longest figures. A sum could also overflow. Either way, nothing is saved.
- Stet's pages are experimental.

## The code
- share/ has the figures and the split, which both the server and the page use.
- src/state.stet has the data, and src/access.stet says who may do what. src/model/ has the saved rows, and src/proofs/ has what the proofs about closing need. Most other files in src/ export what the screens call, and have their tests beside them.
- src/rules/ has the rules about saved data, with a file for each subject. Start with src/rules.stet, which lists them.
- src/support/ has the helpers that the tests share, and src/slow_model/ has the slow model of the whole program. test/ has the scripts that run the built server.
- site/src/ is the page. It uses Stet's look, data tables, dialogs, menus, tabs, toasts and icons. The worksheet is a plain table and not a data_table, since its rows are the steps of one sum. The charges are edited in a form and not in the table's grid, since a quote has to be saved all at once. A requote's old and new amounts are in a data table, since diff_view compares text. There's no combobox, because the choices are few, and no tooltips or shortcuts, because each screen has only a few buttons.

The spec functions, the slow models and the rules' own helpers look like copies of the code that they check. Keep them separate from it, so that one slip can't change both.

A few names in the code differ from those that are saved and sent, which came first. Six cases of `Deed` are among them, and so is each `Partnership` that's saved or sent as "terms" or "closed_terms". A line with `as` beside each type keeps the old name.

While you work, `stet run --watch` serves the app at http://127.0.0.1:8081, and follows your edits. After changing a saved type, run `stet accept`. If `stet prove --thorough` saves a proof in proofs/, commit it.

## Putting it online
For a hosting service, run `stet release --verify --target x86_64-linux-gnu` and then `stet deploy docker`, which adds a Dockerfile and out/backup. Ship everything in out/, and give it these settings. Back up before a deploy, since an earlier release may refuse what a later one has saved. `stet doc DEPLOY BACKUPS` has the rest.
- HOST=0.0.0.0 serves other machines, and PORT is 8080 by default. HOSTS lists the names that people call it by, separated by commas, such as notes.example.com or a router's nas.lan or nas.fritz.box. The server refuses any other, apart from an address or a local name such as localhost.
- STET_BEHIND_PROXY=https says that a proxy in front of it handles TLS. With no proxy, as on a local network, set it to `none`. Passwords and cookies then travel unencrypted.
- DATA is the folder that it saves in, which has to be on a disk that lasts. After the first start, set DATA_THERE=1, so that it won't start empty if that disk is missing. Back it up with `out/backup --from FOLDER --to NEW_FOLDER`, and never with cp.
- ADMIN_EMAIL and ADMIN_PASSWORD add an admin. Use an address that's yours, since its mail can reset the password. A new address adds another, always to the forwarder, which helps if its admins are locked out.
- SMTP is the mail relay's HOST:PORT, and SMTP_LOGIN is user:password@HOST if it needs a login. MAIL_FROM is the sender's address, and SITE_URL is where a mail's links lead.

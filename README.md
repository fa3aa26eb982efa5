# Halves

A web app in which a freight forwarder and its partner office overseas split each shipment's profit. Each office enters what it quoted, paid and collected, and the other accepts or declines its quote. A quote only rises by a requote that the other office accepts. An overrun stays with the office that quoted too low, unless the other agrees to share it. The shipments are netted into one statement a month, which a manager closes, and a later correction goes on the next one. Once a shipment has been quoted for, a change to the deal waits for the other office to accept it, or to name a new price. An office can rename a customer on all of its bookings at once, and an admin can rename the offices, but closed statements stay as they were. NOTES.md has the rules.

A disputed quote waits, with no deadline. Its shipment stays off every statement until the other office accepts that quote, a lower one or a requote, or its author lowers it to zero.

    ADMIN_EMAIL=you@example.com ADMIN_PASSWORD=… stet run --watch

Open http://127.0.0.1:8081 and sign in. Name the offices, and invite your own people and the partner's admin, who invites theirs. `stet run` prints each invitation in place of mailing it, and needs Node 22.15 or later. To try a close, book a shipment that departed last month.

## What's proved
`stet prove` shows the rules below, about the server. They share these limits:
- **Nothing on the page is proved.** Where a rule says "shown", the proof is about what the page sent. That the page sends what it showed, and that screens and spreadsheets have the saved amounts and names, are only tested.
- **A call that the rules allow can still fail,** and then saves nothing. The store refuses a change of over 64 MiB, such as closing or renaming 5,000 shipments with the longest figures. A sum could also overflow.
- **Stet's libraries for the store and for accounts are taken on trust.**
- **Consent by accident isn't wholly ruled out by proof.** It's proved that only Accept runs the code that accepts a quote or a requote, and only Agree the code that shares an overrun. That nothing else an office does has the same effect, or carries out a proposal, is only tested.

**About the split** (share/split.stet and src/model/shipment.stet):
- What one office is due is what the other owes, in a profit or a loss. That holds for a correction and a month's sum too.
- No cent is made or lost. The two halves are equal, but for an odd cent, which goes to the booking office.
- A saved shipment's split follows from each side's charges, with an unpaid one counted at its quote. An office's cost is shared up to its quote and what was agreed, and it bears the rest alone.
- Once an office has given its quote and spent all of that, no edit of its charges costs the other office anything. Agreeing to share an amount costs at most half of it, rounded up.

**About quotes** (src/quotes.stet, src/sides.stet and src/model/shipment.stet):
- A shipment is ready just when it isn't canceled, has something left to settle, and both sides are final, with quotes that are accepted or come to zero. An office's cost is then shared only up to an accepted quote and what was agreed.
- Only the other office accepts or declines a quote, and only while the shipment isn't canceled and the quoted charges, mode, route and month are as shown. It can then accept any quote above zero that isn't accepted yet, unless its limit is higher than was shown. Neither answer changes anything else in the shipment.
- A first quote is only saved for the mode, route and month that were shown.

That lowering a declined quote asks for an answer again is only tested.

**About requotes** (src/requotes.stet):
- A requote saves just the charges that were asked for, which have a higher total, and changes nothing else in the shipment. A *price* is a requote that answers a proposed change, and is saved for just the change that was shown.
- Only the other office accepts a requote, and only if that, the old quote, and the mode, route and month are as shown. The quote becomes just that requote. The shipment's details only change with a price, to those that it's for.
- Declining or withdrawing ends the requote that was shown, and changes nothing else in the shipment. Which office may do each is only tested.

**About the limit of an acceptance** (src/quotes.stet, src/requotes.stet and src/model/side.stet). An earlier agreement to share still counts on top of a quote, up to the overrun that's left, and the two make its *limit*:
- Once a quote, a requote or a price is accepted, the quote and the agreement come to no more than the limit that was shown. Nor does the part of its author's cost that's shared.
- The limit that's worked out for a waiting requote is just the one that accepting it gives.

That the question has that limit, and that a requote is accepted when its limit hasn't risen, are only tested.

**About agreeing to share an overrun** (src/overruns.stet): the other office can agree just when the amount that it was shown is still the part that isn't shared. The agreement then grows by just that amount.

**About closing** (src/closing.stet):
- A month can be closed just when it has ended, and is the earliest that has a ready shipment. Any manager whose screen is up to date may then close it. When a month ends is only tested.
- A close takes every ready shipment of its month, and no other. Each line is what was left to settle of its shipment.
- The statement has just the totals that the manager was shown, and each is the sum of its lines. That a close is refused when the lines have changed but the totals haven't is only tested.

**About proposals** (src/proposals.stet): only the other office accepts one, and only the waiting one that it was shown. That makes just the proposed change, and touches nobody's figures. Declining or withdrawing ends the proposal and any price for it, and changes nothing else in the shipment. Which office may decline or withdraw, and that a proposal holds what the booking office typed, are only tested.

**About renaming a customer** (src/customers.stet):
- A rename is allowed just when the renamer's office booked the shipment, and its customer's name is still as shown.
- Each of that office's bookings gets the new name, if its customer reads the same and it has no proposal waiting. No other shipment is touched.
- It changes nothing else in them, apart from remembering the old name for their closed statements.

Which names read the same, the count and the list that it reports, its entries in the history, and that a crash saves all of it or none, are only tested.

**About people** (src/people.stet): once an office has an admin who can sign in, nobody outside it can invite to it, withdraw its invitations or give its roles. That's proved of the three calls that do those things. For any other call, it's checked on every save. Only someone's own office disables or enables them, and no other call does that.

**About every change to the saved data** (src/rules.stet). These are also checked on every save:
- Only an office changes its own figures, and it can't raise their quoted total once that's given. The other office can only put in place the waiting requote, which keeps what was paid and collected, and opens the side. Apart from that, it can only open the side by restoring the shipment. Final figures are all paid.
- Only the other office accepts a quote, and an accepted quote stays so.
- An office only requotes for itself. A requote ends when its quoted charges change or the shipment is canceled. A price ends with its proposal, and is never accepted without that change.
- If a shipment's reference changes after the booking office has quoted, no other shipment can take the old one. Which references read the same, and that two shipments don't have one at once, are only tested.
- Only the other office raises what's shared of an overrun. Nobody takes an agreement back, and it only falls as far as its overrun does. It always lies between zero and the present overrun.
- Only a manager closes a month, once it has ended and while no later one is closed. A closed statement's amounts never change, and what's due on it is the sum of its lines.
- The offices' names that are kept for a closed month never change. No call saves names for a month before it's closed, so those are the ones from its close.
- Renaming a settled shipment's customer never changes the name that's kept for a closed month. That this is the name from the day of the close is only tested.
- A shipment is only settled at its final figures, with both quotes accepted or zero, and the amounts due on its lines add up to what it was last settled at.
- Only a manager of the office that's due confirms a payment, which is then never removed or rewritten. A close or a payment bears the name of whoever made it, and the time.
- A booking is only edited or canceled by its office, or just as that office proposed. Once it's settled, only its customer's name can change. Only that office proposes, and a proposal ends when the booking changes or is settled.
- Once the other office has quoted, collected anything or accepted the booking office's quote, the booking office can't change the mode, route or month of departure alone. The other office has to make the change, or have named a price for just that one. Once either has quoted, the booking office can't cancel alone.
- Restoring a shipment opens both sides, and only its own office marks a side final. So it's only settled once both have done that since. That it changes nothing else is only tested.
- A canceled shipment has nothing paid or collected on it. No shipment is deleted, and its history is only added to, with the true author, office and time. That each change gets an entry is only tested.
- Nobody's account moves to the other office, and only an admin or an office's own manager adds or removes its people. Only an admin names the offices, and the currency is fixed once there's a shipment.
- Only an office writes its own notes.

Rows that another release saved aren't covered by those proofs. They're checked against `State.invariants` when the server starts on them.

**About notes:** only one function can open a note, and it only opens those of the reader's own office.

## What's only tested
`stet test --scripts` tests the rest: that valid requests other than accepting a quote, agreeing, renaming a customer and closing are accepted, asking to share and declining that, which office a shipment needs and for what, a statement's warnings, which edits work at once, everything on the page, who may read what, who may change whom within an office, just how an office with no admin gets one, screens that are out of date, races, lost replies and crashes.
- Generated histories are compared with a plain model after each step. They have up to four charges a side, some unpaid, with answers to quotes and their limits, requotes, prices, agreements, corrections, edits of the booking, cancellations and restores, proposals, renamed customers and offices, and closes.
- Other generated tests cover changes to the accounts, spellings of a name, changes of reference, and what the history shows of an edit.
- Three leak tests show that no reply tells the other office what a note says or which shipment has one, or tells a clerk an email address.
- A month of 1,000 shipments is run through the built server. So is data that was saved before quotes needed an answer, before customers could be renamed, and before closed statements kept the offices' names.
- test/readable.py has Chromium measure each amount and reference on the screens, and the label or heading of each amount in a table. It reads as both offices, with the largest figures in dirhams, at eight widths from 360 pixels and on A4. A statement has to fit the sheet as it is, and the other screens once Chromium has shrunk them. slow/each_currency.sh does that in every currency, and isn't part of `stet test`. No other browser is tested.
- test/statement_labels.py checks that each amount on a statement's line has the right label, in an open month, a closed one and a correction.

## What's taken on trust
- **An office's first admin.** The other office's admin chooses them, and the app can't tell whose address that is. Accounts and invitations from earlier releases stay too, whoever added them. So a new admin should read the People screen, and disable or withdraw anyone whom they don't know.
- **Whoever runs the server.** They can read and change the data, and add an admin to the forwarder.
- **An office's own admins.** Each can demote or disable any other there.
- **The figures and the cargo.** The app can't tell whether a figure is true, or when the same cargo is booked under two references. What was paid and collected needs no answer, and quotes that earlier releases saved count as accepted.

## The code
- share/ has the figures and the split, which both the server and the page use.
- src/state.stet has the data, src/rules.stet the rules, and src/access.stet who may do what. src/model/ has the saved rows, src/proofs/ what the proofs about closing need, and most other files in src/ export what the screens call.
- site/src/ is the page. It uses Stet's look, data tables, dialogs, menus, tabs, toasts and icons. The worksheet is a plain table and not a data_table, since its rows are the steps of one sum. The charges are edited in a form and not in the table's grid, since a quote has to be saved all at once. A requote's old and new amounts are in a data table, since diff_view compares text. There's no combobox, because the choices are few, and no tooltips or shortcuts, because each screen has only a few buttons.

After changing a saved type, run `stet accept`. If `stet prove --thorough` saves a proof in proofs/, commit it.

## Putting it online
Stet's pages are experimental, and `stet doc KNOWN.pages` lists their known bugs.

For a hosting service, run `stet release --verify --target x86_64-linux-gnu` and then `stet deploy docker`, which adds a Dockerfile and out/backup. Ship everything in out/, and give it these settings. Back up before a deploy, since an earlier release may refuse what a later one has saved. `stet doc DEPLOY BACKUPS` has the rest.
- HOST=0.0.0.0 serves other machines, and PORT is 8080 by default. HOSTS lists the names that people call it by, separated by commas, such as notes.example.com or a router's nas.lan or nas.fritz.box. The server refuses any other, apart from an address or a local name such as localhost.
- STET_BEHIND_PROXY=https says that a proxy in front of it handles TLS. With no proxy, as on a local network, set it to `none`. Passwords and cookies then travel unencrypted.
- DATA is the folder that it saves in, which has to be on a disk that lasts. After the first start, set DATA_THERE=1, so that it won't start empty if that disk is missing. Back it up with `out/backup --from FOLDER --to NEW_FOLDER`, and never with cp.
- ADMIN_EMAIL and ADMIN_PASSWORD add an admin. Use an address that's yours, since its mail can reset the password. A new address adds another, always to the forwarder, which helps if its admins are locked out.
- SMTP is the mail relay's HOST:PORT, and SMTP_LOGIN is user:password@HOST if it needs a login. MAIL_FROM is the sender's address, and SITE_URL is where a mail's links lead.

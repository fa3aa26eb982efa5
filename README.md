# Halves

A web app in which a freight forwarder and its partner office overseas split each shipment's profit. Each office enters what it quoted, paid and collected. An overrun stays with the office that quoted too low, unless the other agrees to share it. The shipments are netted into one statement a month, which a manager closes, and a later correction goes on the next one. NOTES.md has the rules, and the questions that the brief left open.

    ADMIN_EMAIL=you@example.com ADMIN_PASSWORD=… stet run --watch

Open http://127.0.0.1:8081 and sign in. Name the offices, and invite their people. `stet run` prints each invitation in place of mailing it, and needs Node 22.15 or later. To try a close, book a shipment that departed last month.

## What's proved
`stet prove` shows these, for calls that return. It takes the store's library on trust.

**About the split of any two offices' totals** (share/split.stet):
- What one office is due is what the other owes, in a profit or a loss. That holds for a correction and a month's sum too.
- No cent is made or lost, and the two halves differ by at most a cent.
- Spending beyond the quote and what was agreed costs the other office nothing. Agreeing to share an amount costs it at most half of that, rounded up.

Adding an office's charges up into those totals is only tested.

**About every change to the saved data** (src/rules.stet):
- Only an office changes its own figures, and their quoted total never rises once it's given.
- Only the other office raises what's shared of an overrun, and never past the overrun. The call that agrees adds just the amount that it's sent. That the page sends the amount that it showed is only tested.
- Only a manager closes a month, and only once it has ended. A closed statement's amounts never change.
- A shipment is only settled at its final figures, and the amounts due on its lines add up to what it was last settled at. Choosing which shipments go in which month is only tested.
- Only a manager of the office that's due confirms a payment.
- Only the booking office edits or cancels a booking, and not once it's settled. No shipment is deleted, and its history is only added to.
- Nobody's account moves to the other office. Only an admin names the offices, and the currency is fixed once there's a shipment.
- Only an office writes its own notes, and the one function that can open a note only opens those of the viewer's office.

## What's only checked or tested
That a saved statement's amount is the sum of its lines is checked on every save. The rest is tested by `stet test --scripts`: everything on the page, who may read what, managing accounts, screens that are out of date, races, lost replies and crashes. Generated histories are compared with a plain model, and a month of 1,000 shipments is run through the built server.

Both offices have to trust the admins. One can invite a second account of their own to the other office, and can demote or disable any other admin. Every manager can see who has been invited. The app can't tell whether a figure is true.

## The code
- share/ has the figures and the split, which both the server and the page use.
- src/state.stet has the data, src/rules.stet the rules, and src/access.stet who may do what. src/model/ has the saved rows, and most other files in src/ export what the screens call.
- site/src/ is the page. It uses Stet's look, data tables, dialogs, menus, tabs, toasts and icons. The worksheet is a plain table and not a data_table, since its rows are the steps of one sum. The charges are edited in a form and not in the table's grid, since a quote has to be saved all at once. There's no combobox, because the choices are few, and no tooltips or shortcuts, because each screen has only a few buttons.

After changing a saved type, run `stet accept`.

## Putting it online
Stet's pages are experimental, and `stet doc KNOWN.pages` lists their known bugs.

For a hosting service, run `stet release --verify --target x86_64-linux-gnu` and then `stet deploy docker`, which adds a Dockerfile and out/backup. Ship everything in out/, and give it these settings. `stet doc DEPLOY BACKUPS` has the rest.
- HOST=0.0.0.0 serves other machines, and PORT is 8080 by default. HOSTS lists the names that people call it by, separated by commas, such as notes.example.com or a router's nas.lan or nas.fritz.box. The server refuses any other, apart from an address or a local name such as localhost.
- STET_BEHIND_PROXY=https says that a proxy in front of it handles TLS. With no proxy, as on a local network, set it to `none`. Passwords and cookies then travel unencrypted.
- DATA is the folder that it saves in, which has to be on a disk that lasts. After the first start, set DATA_THERE=1, so that it won't start empty if that disk is missing. Back it up with `out/backup --from FOLDER --to NEW_FOLDER`, and never with cp.
- ADMIN_EMAIL and ADMIN_PASSWORD add an admin. Use an address that's yours, since its mail can reset the password. If no admin can sign in, a new address adds another.
- SMTP is the mail relay's HOST:PORT, and SMTP_LOGIN is user:password@HOST if it needs a login. MAIL_FROM is the sender's address, and SITE_URL is where a mail's links lead.

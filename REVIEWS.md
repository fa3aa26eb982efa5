# Reviews

## 8 January 2027, at 5860cfc
I found four bugs, all in what a screen says or in which names match. None loses data or saves a wrong amount.

Below, Hamburg is the forwarder and books each shipment, and Shanghai is the partner. Where there are figures, Hamburg quoted and paid 400 and collected 3,000.

### What I tried
I called the built server, drove its page in Chromium, and used `stet eval` for a bad network. Apart from what's listed below, these were all right:
- **Renaming:** twelve pairs of spellings, blank and odd names, a stranger, the other office, a double click, a lost or repeated request, and two renames racing a close. A rename of 6,000 shipments, with the server killed at six moments, was saved on all or none, and only once. A closed statement stayed as it was.
- **Forms:** a requote, a rename or a colleague's edit while one is open, and amounts typed in English and German.
- **Accounts:** inviting again or withdrawing across roles and offices, two admins demoting each other at once, and restarting with ADMIN_EMAIL set to an address that's in use.
- **Size and edges:** closing 5,000 shipments and adding up their spreadsheet, printing 2,500 lines, 5,000 comments on one shipment, and extreme months, page numbers and charge ids.

### Bugs, worst first

**1. Accepting a requote shares more than its confirmation says.**
- Input: Shanghai's quote is accepted at 2,000, and it pays 2,450. Hamburg agrees to share the 450. The invoice then rises to 2,900, and Shanghai requotes to 2,450. Hamburg, which owes 2,525, presses "Accept the requote".
- Right: the question says that Hamburg will share up to 2,900. NOTES.md adds what was agreed to the accepted quote, and accepting can't be undone, so Hamburg has to be told the true limit.
- Seen: "Accept Shanghai's requote of $2,450.00? … Your office will share the cost up to that amount, and you can't take this back." Hamburg already shares 2,450, so by those words accepting costs nothing. It then shares all 2,900, and owes 2,750, which is 225 more. "Accept the quote" uses the same words when an overrun was agreed first.

**2. Between two Arabic names, the arrow points the wrong way.**
- Input: book a shipment from "دبي" (Dubai) to "جدة" (Jeddah), for "شركة النور". Rename the customer to "مؤسسة الخليج".
- Right: the arrow leads from the origin to the destination. In the history it leads from the old name to the new, since the ticket has that say "from what to what".
- Seen in Chromium: the two names change places, and the arrow still points right. The shipment's heading and the overview show Jeddah → Dubai, and the history shows the new name → the old one. What's saved is right.

**3. A Turkish name in capitals counts as another name.**
- Input: one shipment is for "Yıldız Tekstil" and another for "YILDIZ TEKSTİL". Rename the customer from the first.
- Right: two are renamed. NOTES.md says that a name reads the same "whatever its case", and a search for the first spelling finds both.
- Seen: one is renamed, and nothing is listed as left. References have the same fault: "izmir-1" can be booked beside "İZMİR-1".

**4. A rename is refused for a change that came before its dialog was opened.**
- Input: have a shipment's screen open while its customer is changed elsewhere. Once the screen shows that name, choose "Rename this customer", type a new one and press "Rename".
- Right: it's renamed. The screen and the dialog both show the present name, and NOTES.md only refuses a rename if that's out of date.
- Seen: "That wasn't saved, because this has changed since you opened it." A second press works.

### For the owner to decide
I saw each of these. They follow the rules as written, or need input that's unlikely, but each could hurt someone.
1. **Should a closed statement keep the offices' names?** Shanghai's admin swapped the two names, and a closed month went from "Hamburg owes Shanghai $4,600.00" to "Shanghai owes Hamburg $4,600.00". Either admin can do that alone, and nothing records it.
2. **Should a rename warn before it merges two customers?** Renaming "Nordik Tools" to "Baltic Paper" by mistake, and then back, also renames the shipments that were always Baltic Paper's. For a settled one, no edit can put that right. The dialog doesn't say how many shipments it covers, or that the name is in use.
3. **Should a change to what was collected need an answer after a close?** Hamburg lowered its 3,000 to 0 on a settled shipment, and closed December alone with 1,500 due to itself. The shipment never came under Shanghai's "Needs your office". In the same way, Hamburg kept 2,300 that it owed off November's statement by reopening its side, as you've already allowed.
4. **Should disabling someone end their invitations?** An admin invited a second address as an admin, and was then disabled. The link still worked, and the new account disabled the admin who had removed them.
5. **Should a close warn of a proposal that will lapse?** It warns of a request or a requote, but not of a proposal with no price. That one goes without a word on the statement, and the history doesn't say that it lapsed.
6. **Should more spellings read the same?** A rename doesn't match "O'Brien" with "O’Brien", "Société" with "SOCIETE", or "Παπαδόπουλος" with "ΠΑΠΑΔΟΠΟΥΛΟΣ". "HAM-1" can be booked a second time with a Cyrillic Н. And if a waiting proposal would give a shipment the old name, a rename doesn't list it, and accepting brings that name back.
7. **Is a limit on a month's size acceptable?** NOTES.md gives the store's 64 MiB only for a rename, but a close has it too. With 5,000 shipments that have the longest figures on both sides, closing November is refused with "a change can write at most 67108864 bytes (max_change_bytes)…", and December waits behind it. With one charge a side, 5,000 close.

## 8 January 2027, second review, at 46dd916
I looked where the review above didn't, and found three small bugs, all in how a screen draws what's saved. I found no wrong amount, no lost data and no way to act for the other office. The code hasn't changed, so the four bugs above still stand.

Hamburg and Shanghai are as above.

### What I tried
I called the built server, and drove its page in Chromium. Apart from what's listed below, these were all right:
- **Four people at once:** 24,000 random steps, which made 553 shipments and 59 closes. No call got a 500, and no closed statement changed. Both offices' dues agreed, each finished shipment's lines added up to a split that I worked out separately, and the overview's counts matched the list's filter.
- **The browser:** Back while a payment or a cancellation is being confirmed, another office's user signing in under an open tab, and double clicks on "Mark as final" and on removing a charge. Also a search and a comment on a slow line, and a restart, an ended session, a close or a colleague's first quote while a form is open.
- **Reading and typing:** twelve browser languages in a time zone behind UTC, fourteen ways to type an amount in each of six languages, sorting and filtering, and searching for references with odd dashes and wide letters.
- **Screens:** six of them at four widths, five currencies, the longest names, and a spreadsheet of twelve awkward references.
- **Links and mail:** a link that's used, replaced, withdrawn or disabled, odd addresses, and sessions after a change of password. Also a relay that refuses one address, or is down until after a restart.
- **The data folder:** cut short, emptied, with a bit flipped or its file missing, behind a link, and opened by two servers. A damaged one is refused, but a cut in the last change only drops that change, and the log says so.
- **Five years of use:** with 18,000 shipments in 60 months, each query that I timed took under 60 ms, and a restart under a second.

### Bugs, worst first

**1. A statement cuts off the end of a bill of lading's number.**
- Input: book "HLCUHAM261101234" and "HLCUHAM261101235" for one customer and day, and make both ready. Open their month's statement on a desktop, even one that's 1,920 pixels wide.
- Right: each line has its whole reference. The form asks for a "Bill of lading or job", these have 16 of the 30 characters allowed, and a manager checks the lines by them before a close.
- Seen: both lines read "HLCUHAM26110…", without the digits that tell them apart, so they look like one shipment listed twice. The spreadsheet and the print layout have them whole.

**2. In dirhams, francs or yuan, a statement cuts digits off its amounts.**
- Input: choose the UAE dirham. Hamburg quotes and pays 40,000 and collects 300,000, and Shanghai quotes 200,000 and pays 245,000. Hamburg opens the statement in a window that's 1,280 pixels wide.
- Right: every amount can be read in full, since these are what the manager closes on.
- Seen: "You hold" reads "AED 260,00…", "Their overrun" reads "-AED 45,000…", and "Due to you" reads "-AED 230,000.…". Scrolling the table doesn't show the rest. Francs and yuan are cut too, while dollars and rupees fit. On a shipment's screen at 360 pixels, the same amounts under Quoted, Paid and Collected are drawn over one another.

**3. In dirhams, the worksheet parts an amount from its minus sign.**
- Input: as in 2, with a second shipment that has a tenth of those figures. Look at "How it adds up".
- Right: Hamburg's "Is due" reads "-AED 253,000.00", since only the sign says which office pays.
- Seen: "-" is on a line by itself, and "AED 253,000.00" is below it. So the row shows "AED 253,000.00" under both offices. "Costs" and "Has in hand" break in the same way. The sentence at the top of the screen is right.

### For the owner to decide
I saw each of these. They follow the rules as written, but each could hurt someone.
1. **Should restoring a shipment need the other office again?** Hamburg had accepted Shanghai's quote of 2,000, and was final with no charges. Both then agreed to cancel. Shanghai restored it alone, entered 2,000 as paid, and closed the month with 1,000 due from Hamburg. After the cancellation, it never came under Hamburg's "Needs your office".
2. **Should the figures form warn before it shrinks an agreement?** Hamburg had agreed to share Shanghai's overrun of 450. Shanghai mistyped its 2,450 as 245, saved, and put it right at once. The agreement was gone, and Shanghai was due 2,300 in place of 2,525, until Hamburg agrees again. The form asks before a quote is lowered, but said nothing here.
3. **Should a name be shown with its office?** Shanghai's admin invited a manager named "Admin", which is also the name of Hamburg's first admin. That manager closed a month, and Hamburg's statement said "Closed by Admin", with no office. In the history, only the color of a dot tells the two apart.
4. **Should a close mention the earlier month that it passes over?** September had only an unfinished shipment, and its screen said that this would "move to the next month". October's screen didn't list it. Closing October then moved it to November, and September could no longer be opened.
5. **Should the spreadsheet guard references that look like dates?** "MAR-1", "NOV-26" and "DEC1" are written as they are, and `stet doc csv.Writer.for_people` says that a spreadsheet reads such a code as a date. I had no spreadsheet program to try. Guarding them puts a visible ' in front, as "020-12345675" already has.

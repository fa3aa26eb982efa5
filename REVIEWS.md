# Reviews

## 8 January 2027, at 5860cfc
I found four bugs, all in what a screen says or in which names match. None loses data or saves a wrong amount.

Below, Hamburg is the forwarder and books each shipment, and Shanghai is the partner. Where there are figures, Hamburg quoted and paid 400 and collected 3,000.

### What I tried
I called the built server, drove its page in Chromium, and used `stet eval` for a bad network. Apart from what's listed below, these were all right:
- **Renaming:** twelve pairs of spellings, blank and odd names, a stranger, the other office, a double click, a lost or repeated request, and two renames racing a close. A rename of 6,000 shipments, with the server killed at six moments, was saved on all or none, and only once. A closed statement stayed as it was.
- **Forms:** a requote, a rename or a colleague's edit while one is open, and amounts typed in English and German.
- **Accounts:** inviting again or withdrawing across roles and offices, two admins demoting each other at once, and restarting with ADMIN_EMAIL set to an address that's in use.
- **Size and edges:** closing 5,000 shipments and adding up their spreadsheet, printing 2,500 lines, 5,000 comments on one shipment, and extreme months, page numbers and charge ids.

### Bugs, worst first

**1. Accepting a requote shares more than its confirmation says.**
- Input: Shanghai's quote is accepted at 2,000, and it pays 2,450. Hamburg agrees to share the 450. The invoice then rises to 2,900, and Shanghai requotes to 2,450. Hamburg, which owes 2,525, presses "Accept the requote".
- Right: the question says that Hamburg will share up to 2,900. NOTES.md adds what was agreed to the accepted quote, and accepting can't be undone, so Hamburg has to be told the true limit.
- Seen: "Accept Shanghai's requote of $2,450.00? … Your office will share the cost up to that amount, and you can't take this back." Hamburg already shares 2,450, so by those words accepting costs nothing. It then shares all 2,900, and owes 2,750, which is 225 more. "Accept the quote" uses the same words when an overrun was agreed first.

**2. Between two Arabic names, the arrow points the wrong way.**
- Input: book a shipment from "دبي" (Dubai) to "جدة" (Jeddah), for "شركة النور". Rename the customer to "مؤسسة الخليج".
- Right: the arrow leads from the origin to the destination. In the history it leads from the old name to the new, since the ticket has that say "from what to what".
- Seen in Chromium: the two names change places, and the arrow still points right. The shipment's heading and the overview show Jeddah → Dubai, and the history shows the new name → the old one. What's saved is right.

**3. A Turkish name in capitals counts as another name.**
- Input: one shipment is for "Yıldız Tekstil" and another for "YILDIZ TEKSTİL". Rename the customer from the first.
- Right: two are renamed. NOTES.md says that a name reads the same "whatever its case", and a search for the first spelling finds both.
- Seen: one is renamed, and nothing is listed as left. References have the same fault: "izmir-1" can be booked beside "İZMİR-1".

**4. A rename is refused for a change that came before its dialog was opened.**
- Input: have a shipment's screen open while its customer is changed elsewhere. Once the screen shows that name, choose "Rename this customer", type a new one and press "Rename".
- Right: it's renamed. The screen and the dialog both show the present name, and NOTES.md only refuses a rename if that's out of date.
- Seen: "That wasn't saved, because this has changed since you opened it." A second press works.

### For the owner to decide
I saw each of these. They follow the rules as written, or need input that's unlikely, but each could hurt someone.
1. **Should a closed statement keep the offices' names?** Shanghai's admin swapped the two names, and a closed month went from "Hamburg owes Shanghai $4,600.00" to "Shanghai owes Hamburg $4,600.00". Either admin can do that alone, and nothing records it.
2. **Should a rename warn before it merges two customers?** Renaming "Nordik Tools" to "Baltic Paper" by mistake, and then back, also renames the shipments that were always Baltic Paper's. For a settled one, no edit can put that right. The dialog doesn't say how many shipments it covers, or that the name is in use.
3. **Should a change to what was collected need an answer after a close?** Hamburg lowered its 3,000 to 0 on a settled shipment, and closed December alone with 1,500 due to itself. The shipment never came under Shanghai's "Needs your office". In the same way, Hamburg kept 2,300 that it owed off November's statement by reopening its side, as you've already allowed.
4. **Should disabling someone end their invitations?** An admin invited a second address as an admin, and was then disabled. The link still worked, and the new account disabled the admin who had removed them.
5. **Should a close warn of a proposal that will lapse?** It warns of a request or a requote, but not of a proposal with no price. That one goes without a word on the statement, and the history doesn't say that it lapsed.
6. **Should more spellings read the same?** A rename doesn't match "O'Brien" with "O’Brien", "Société" with "SOCIETE", or "Παπαδόπουλος" with "ΠΑΠΑΔΟΠΟΥΛΟΣ". "HAM-1" can be booked a second time with a Cyrillic Н. And if a waiting proposal would give a shipment the old name, a rename doesn't list it, and accepting brings that name back.
7. **Is a limit on a month's size acceptable?** NOTES.md gives the store's 64 MiB only for a rename, but a close has it too. With 5,000 shipments that have the longest figures on both sides, closing November is refused with "a change can write at most 67108864 bytes (max_change_bytes)…", and December waits behind it. With one charge a side, 5,000 close.

# Notes

## Open questions
None.

## Rules that always hold

### Who may see and do what
- **A visitor** sees only the sign-in form. Nobody joins without an invitation.
- **A clerk** belongs to one office, and sees both sides of every shipment, and every statement. They book shipments, rename their office's customers, enter their office's figures, requote, ask the other office to share an overrun, answer its quotes, requests and proposals, and write comments.
- **A manager** also closes months, confirms that their office has been paid, and invites or disables their own office's clerks. Only managers and admins see email addresses.
- **An admin** is a manager who also names the offices. In their own office, they invite, withdraw, disable and enable anyone else, and give roles. The first admin belongs to the forwarder.
- Once an office has an admin who can sign in, nobody outside it changes its people or their roles. Until then, the other office's admin can do just two things:
  - While nobody in it can sign in, invite its admin. One such invitation waits at a time, and they can resend or withdraw it.
  - While it has people who can sign in, make one of those its admin.
- Nobody ever moves to the other office, not even an admin.
- A note for my own office is never shown to the other.

### Quotes
- On any statement, the other office's cost is shared only up to a quote that my office accepted, plus the overruns that it agreed to share.
- A quote rises only to just what its own office asked for, and the other was shown and accepted. Booking its reference again isn't a way round that.
- Accepting a quote, a requote or a price never has my office share more of the other's cost than the limit that I was shown.
- An accepted quote stays accepted through any edit.
- An answer is refused unless the quoted charges or the requote, and the mode, route and month, are still those that were shown.
- A new price and the change of details that it answers are accepted together, or not at all.

### Figures and overruns
- Only my office can change my office's figures. The other office can only put in place a requote that mine asked for, which leaves what was paid and collected, or open my side by restoring the shipment.
- An overrun stays with the office that quoted too low, unless the other office agrees to share it.
- When I agree to share an overrun, I agree only to the amount that I was shown. If it grows, the rest stays with its author.
- Nobody can take an agreement back. It always lies between zero and the present overrun, so if that falls below it, it shrinks too, and doesn't grow back.
- The two offices halve the profit, or the loss, to within a cent. An odd cent falls in favor of the office that booked the shipment.
- What one office is due always equals what the other owes, on every shipment and every statement.

### Bookings
- Once I've quoted, or accepted the booking office's quote, the mode, route and month of departure change only with my office's consent to just that change. Once either office has quoted, the same goes for canceling.
- An answer covers only the proposal that was shown, and accepting a proposal changes nobody's figures.
- A canceled shipment has nothing paid or collected on it, and nothing is asked or answered on it. Once it's restored, it's only settled after both offices have marked their figures final again.
- A rename changes only the customer's name, and only on shipments that the renamer's office booked. It's saved on all the shipments that it covers, or on none.
- No shipment is ever deleted, and nor is anything in its history.

### Months
- Only a manager closes a month, only once it has ended, and only for the amounts that they were shown.
- A shipment is only settled when both offices have marked their figures final, and both quotes are accepted or come to zero. There's no deadline for either.
- A close takes every ready shipment of its month, and no other. A requote, a proposal or a request to share never holds it up.
- A closed statement is the sum of its lines, and never changes. On its screen, in print and in its spreadsheet, it has the names that the offices and its customers had at the moment of the close.
- Nothing is settled twice. A shipment's lines on all the statements add up to what it came to when it was last settled.
- Only a manager of the office that's due can say that a statement has been paid, and that's never undone or rewritten.
- Data that's already saved opens with the same amounts and history, and what was ready to settle still is.

### Reading amounts
- At any width from 360 pixels, in each currency, every amount is shown in full, on one line with its sign.
- At those widths and on paper, each amount in a table has its whole label, beside it or at the head of its column, and neither is drawn over the other.

## Other rules

### Accounts
- Someone can sign in once they've accepted their invitation, unless they're disabled. An invitation waits until it's accepted, withdrawn or disabled, even if its link has expired or its sender is disabled.

### References and customers
- A reference is refused if it *reads the same* as another shipment's, whatever its case, the width of its letters and gaps, its kind of dash or its invisible characters. So are two such names for the offices. Letters of different alphabets count as different, even if they look alike. A shipment can go back to a reference that it still holds.
- A rename needs no consent, and covers open, settled and canceled shipments whose customer reads the same. The new name is saved as typed, and may be one that other shipments have. One that has exactly that name already is left alone. The screen says how many were renamed, and lists those that only a waiting proposal held back.

### Changing and canceling a booking
- Either office can book a shipment. An edit of its mode, origin, destination or month is a *proposal* once the other office has quoted, collected anything or accepted the booking office's quote, and the whole edit waits. The other office accepts it, or declines with a reason. If the change is no longer allowed, as when money has moved or the reference has been taken, accepting is refused and it goes on waiting.
- One proposal waits on a shipment at a time. It ends when the booking office withdraws it, edits the details, cancels, proposes again or accepts a price for it, and lapses when the shipment is settled. Entering figures doesn't end it, and nor does saving the details unchanged.
- An office that has quoted can answer a proposal of new details with a price. The proposal then needs the booking office, and needs the other again if the price is declined or withdrawn. Accepting the proposal at the old quote gives the price up. An answer or a withdrawal from a screen that didn't show the price is refused.
- Only the present figures stop a cancellation, so a payment that was entered and taken out again doesn't. Either office can restore a shipment alone, with its figures, accepted quotes and agreements.

### Figures and quotes
- An office has given its quote once it saves a charge or marks its side final. A charge that an edit then adds was quoted at nothing, unless another is lowered by as much. Changing figures that were final makes them open again.
- If a first quote is refused because the mode, route or month has changed since its form was opened, the form shows the change, and keeps what was typed.
- The other office accepts a quote, or declines it with a reason, and may accept after declining. It sees when the quote was given, and when its charges last changed. Only a lower total makes a declined quote wait for an answer again. A total of zero doesn't count as its acceptance of the mode, route and month.
- A quote's charges are their names and quoted amounts. So adding, removing or renaming one, even one that's quoted at nothing, makes an answer out of date and ends a requote. Entering what was paid or collected does neither, unless it raises an acceptance's limit.
- The question for accepting a quote, a requote or a price gives its limit, and how much of that was agreed earlier. If the limit is by then higher, through a payment or a colleague's agreement, the quote or requote goes on waiting. A lower limit doesn't stop it, and no limit stops declining or withdrawing.

### Requotes
- An office that has quoted can requote, with a reason, even once the shipment is settled. It gives an amount for each of its charges, and may add unpaid ones, but can't remove or rename any. Accepting makes that the office's accepted quote, even if its first never was.
- One requote waits for each side at a time, so a new one replaces it. One that a cancellation ended doesn't come back when the shipment is restored.

### Overruns
- An overrun is measured on an office's total for the shipment, so its saving on one charge offsets its excess on another. A saving on the total is shared, like any profit.
- A request to share, or a refusal, lapses when the overrun changes. An office can agree without being asked, or after refusing.

### Statements
- A shipment belongs to the month that it departs in. If that's closed, it goes to the month after the last closed one, and so does a correction, such as a late invoice, agreement or requote.
- Months end by UTC, and one with nothing to settle is passed over. A manager of either office closes a month alone.
- An open month's statement says why each shipment that isn't ready is left out. It warns of each line that has an unanswered request to share or a waiting requote, and says that a price lapses at the close.
- Each line has its whole reference, and what both offices bear of their overruns. In the spreadsheet, the other office's is the last column.
- Only a closed statement has former names, and the frame around it has the present one. Its printout leaves the frame's out, and says "Printed for" the reader's office, by its name at the close. One that a release closed before names were kept has the offices' names from the day of the upgrade.

### The other screens
- A shipment needs an office while that office's side isn't final, its quote is declined, or it has a quote, a requote, a request or a proposal to answer. It can need both, and is then in both of the overview's lists. Under "Needs your office", the overview names each of those four that it has to answer, and a price counts as a requote.
- Until a shipment is ready, it shows the split so far.
- The history has each proposal, requote, answer and withdrawal with its amounts and reason, both names of a renamed customer, and each charge that an edit added, changed or removed. Edits that the first release saved have only the totals.
- A wide table scrolls sideways, and a statement wraps a long reference. On paper, a statement's lines print smaller if their amounts are long, and the other tables wrap a long name or reference.

### Limits
- Every figure is in one currency, and nothing is converted.
- Amounts run from 0 to 99,999,999.99, a side has up to 30 charges, a reason has up to 300 characters, and a departure date is in the years 2000 to 2099. A shipment can have any number of comments and notes.
- A search is refused if it's over 2,000 bytes, with its filter and order.

# Notes

## Open questions
None.

## Rules that always hold

### Who may see and do what
- **A visitor** sees only the sign-in form. Nobody joins without an invitation.
- **A clerk** belongs to one office, and sees both sides of every shipment, and every statement. They book shipments, rename their office's customers, enter their office's figures, requote, ask the other office to share an overrun, answer its quotes and requests, and write comments.
- **A manager** also closes months, confirms that their office has been paid, and invites or disables their own office's clerks. Only managers and admins see email addresses.
- **An admin** is a manager who also names the offices. In their own office, they invite, withdraw, disable and enable anyone else, and give roles. The first admin belongs to the forwarder.
- Once an office has an admin who can sign in, nobody outside it changes its people or their roles. Until then, the other office's admin can do just two things:
  - While nobody in it can sign in, invite its admin. One such invitation waits at a time, and they can resend or withdraw it.
  - While it has people who can sign in, make one of those its admin.
- Nobody ever moves to the other office, not even an admin.
- A note for my own office is never shown to the other.

### Quotes
- On any statement, the other office's cost is shared only up to a quote that my office accepted, plus the overruns that it agreed to share.
- A quote rises only to just what its own office asked for, and the other was shown and accepted.
- Accepting a quote, a requote or a price never has my office share more of the other's cost than the limit that I was shown.
- An accepted quote stays accepted through any edit.
- An answer is refused unless the quoted charges or the requote, and the mode, route and month, are still those that were shown.
- A new price and the change of details that it answers are accepted together, or not at all.
- A requote never holds up a close.
- Nothing is asked or answered on a canceled shipment.

### Figures and overruns
- Only my office can change my office's figures. The other office can only put in place a requote that mine asked for, which leaves what was paid and collected, or open my side by restoring the shipment.
- Nobody gets rid of an overrun by raising their quote alone, or by booking its reference again.
- An overrun stays with the office that quoted too low, unless the other office agrees to share it.
- When I agree to share an overrun, I agree only to the amount that I was shown. If it grows, the rest stays with its author.
- Nobody can take an agreement back. It always lies between zero and the present overrun, so if that falls below it, it shrinks too, and doesn't grow back.
- The two offices halve the profit, or the loss, to within a cent. An odd cent falls in favor of the office that booked the shipment.
- What one office is due always equals what the other owes, on every shipment and every statement.

### Changing a booking
- Once I've quoted, the shipment's mode, route and month of departure change, or it's canceled, only with my office's consent to just that change.
- The same goes for the mode, route and month once I've accepted the booking office's quote.
- An answer covers only the proposal that was shown, and accepting a proposal changes nobody's figures.
- A proposal never holds up a close.

### Renaming a customer
- A rename changes only the customer's name, and only on shipments that the renamer's office booked. Figures, answers, requotes and final marks stay as they were.
- A rename is saved on all the shipments that it covers, or on none.

### Months
- Only a manager closes a month, only once it has ended, and only for the amounts that they were shown.
- A close takes every ready shipment of its month, and no other.
- A closed statement is the sum of its lines, and never changes. That includes the names of the offices and customers on it.
- Nothing is settled twice. A shipment's lines on all the statements add up to what it came to when it was last settled.
- A shipment is only settled when both offices have marked their figures final, and both quotes are accepted or come to zero. An office may leave its side open, reopen it or dispute a quote, with no deadline.
- Only a manager of the office that's due can say that a statement has been paid, and that's never undone or rewritten.
- A canceled shipment has nothing paid or collected on it.
- A restored shipment is only settled once both offices have marked their figures final since it was restored.
- No shipment is ever deleted, and nor is anything in its history.
- Data that's already saved opens with the same amounts, and what was ready to settle still is.

### Reading amounts
- At any width from 360 pixels, and on paper, I can see what each amount in a table is. Its label is whole, beside it or at the head of its column, and neither is drawn over the other.
- Every amount is shown in full, on one line with its sign, in each currency and at any width from 360 pixels.

## Other rules
- Someone can sign in once they've accepted their invitation, unless they're disabled. An invitation waits until it's accepted, withdrawn or disabled, even if its link has expired.
- Someone's invitations still work after they're disabled, until they're withdrawn.
- Either office can book a shipment. Only that office edits its details or proposes a change, and only until it's first settled. It can still rename the customer after that.
- An edit of the mode, origin, destination or month of departure is a proposal once the other office has quoted, collected anything or accepted the booking office's quote, and the whole edit waits. Canceling is one once either office has quoted. Anyone in the other office accepts it, or declines with a reason.
- Accepting is refused if the change is no longer allowed, as when money has moved before a cancellation, or another shipment has taken the proposed reference. The proposal then goes on waiting.
- One proposal waits on a shipment at a time. It ends when the booking office withdraws it, edits the details, cancels, proposes again or accepts a price for it, and lapses when the shipment is settled. Entering figures doesn't end it, and nor does saving the details unchanged.
- An office that has quoted can answer a proposal to change the details with a requote, which is its price. The proposal then needs the booking office, and needs the other again if the price is declined or withdrawn. The price ends with the proposal, even if its own office ends that by accepting it at the old quote. An answer or a withdrawal from a screen that didn't show the price is refused.
- The history records each proposal, requote, answer and withdrawal, with its amounts and reason.
- A reference is refused if it reads the same as another shipment's, whatever its case, the width of its letters and gaps, its kind of dash or its invisible characters. So are two such names for the offices. Letters of different alphabets count as different, even if they look alike.
- Once the booking office has given its quote, the shipment keeps its hold on each reference that it's renamed from. It can go back to one, but no other shipment can take it.
- From any shipment that their office booked, anyone can rename its customer, without asking the other office. That covers each of their office's bookings, whether open, settled or canceled, whose customer reads the same in the way that references do. The new name is saved as typed, and may be one that other shipments have.
- A rename leaves a shipment that has exactly the new name already, or has a proposal waiting. The screen then says how many were renamed, and lists those that only a proposal held back. Each renamed shipment's history has the renamer and both names.
- A rename is refused if the shipment that it's made from no longer has the customer's name that was shown. It's also refused, whole, if it would write more than the store's 64 MiB for one change, as 5,000 shipments with the longest figures do.
- A charge that hasn't been paid yet counts at its quote, and figures can't be final until every charge is paid.
- An office has given its quote once it saves a charge or marks its side final. An edit can then only lower its total, so an office that typed it too low requotes, or asks the other to share the overrun. A charge that an edit adds was quoted at nothing, unless another is lowered by as much.
- A first quote is refused if the mode, route or month is no longer what it was when its form was opened. The form then shows the change, and keeps what was typed. Finishing with no charges is a first quote too, and saving only what was collected isn't.
- Anyone in the other office accepts a quote, or declines it with a reason, and may accept after declining. They see when it was given, and when its charges last changed. Only a lower total makes a declined quote wait for an answer again.
- A total of zero needs no answer, and doesn't count as the other office's acceptance of the mode, route and month.
- A quote's charges are their names and quoted amounts. So adding, removing or renaming one, even one that's quoted at nothing, makes an answer out of date and ends a requote. Entering what was paid or collected does neither, unless it raises an acceptance's limit.
- The question for accepting a quote, a requote or a price gives its *limit*, which is that quote plus what will then be left of any agreement to share. If some is left, it says how much. Accepting is refused if the limit is by then higher, through a payment or a colleague's agreement, and the quote or requote goes on waiting. A lower limit doesn't stop it, and no limit stops declining or withdrawing.
- Quotes that were saved before they needed an answer count as accepted. So if the booking office had quoted, changing the mode, route or month is a proposal.
- An office that has quoted can requote, with a reason, even once the shipment is settled. It gives an amount for each of its charges, and may add unpaid ones, but can't remove or rename any. The total must be higher than its present quote.
- Accepting a requote makes it the office's quote, accepted, even if its first never was. It's a change of figures, so the side opens again, and after a close it's a correction.
- One requote waits for each side at a time. It ends if it's declined, if its office withdraws it, requotes again or edits its quote's charges, or if the shipment is canceled. Restoring the shipment doesn't bring it back.
- An overrun is measured on an office's total for the shipment, so its saving on one charge offsets its excess on another. A saving on the total is shared, like any profit.
- Changing figures that were final makes them open again.
- The history shows each charge that an edit added, changed or removed. Entries that the first release saved have only the totals.
- A request to share, or a refusal, lapses when the overrun changes. An office can agree without being asked, or after refusing.
- An unanswered request doesn't hold up a month. If it's agreed later, that's a correction.
- An open month's statement warns of each line that has an unanswered request to share or a waiting requote. If the requote is a price, it says that this lapses at the close.
- A shipment can only be canceled if no money has moved on it and it has never been settled. Only the present figures count, so a payment that was entered and taken out again doesn't stop that.
- Either office can restore a shipment alone. That opens both sides, and leaves the figures, accepted quotes and agreements. One that an earlier release restored keeps its final marks.
- A shipment belongs to the month that it departs in. If that's closed, it goes to the month after the last closed one.
- A shipment needs an office while that office's side isn't final, its quote is declined, or it has a quote, a requote, a request or a proposal to answer. It can need both, and is then in both of the overview's lists. Under "Needs your office", the overview names each of those four that it has to answer, and a price counts as a requote.
- Until a shipment is ready, it shows the split so far, and its month's statement says why it isn't included.
- Each line of a statement has what both offices bear of their overruns. In the spreadsheet, the other office's is the last column.
- A manager of either office closes a month, alone.
- A close isn't refused if the offices were renamed while its question was open. The statement keeps the names that they had at the close.
- A closed statement has the names that the offices and each line's customer had at the close, on its screen, in print and in its spreadsheet, also once it's paid. One that an earlier release closed has the offices' names from the day of the upgrade. Open months and the other screens have the present names.
- The frame around every screen has the present name of the reader's office. A closed statement's printout leaves that out, and says "Printed for" that office, by its name at the close.
- If an invoice comes after its month is closed, the office corrects its figures, and the difference goes on the next statement.
- Months end by UTC, and close in order. One with nothing to settle is passed over.
- Amounts run from 0 to 99,999,999.99, a side has up to 30 charges, and a departure date is in the years 2000 to 2099.
- A wide table scrolls sideways, and a statement's lines print smaller if their amounts are long. In the other tables, a long name or reference wraps on paper.
- A statement shows each reference whole, and wraps a long one.
- Every figure is in one currency, and nothing is converted. It can't change once there's a shipment.
- There's no limit on how many comments and notes a shipment has, and its screen loads them all.
- A search is refused if it's over 2,000 bytes, with its filter and order.

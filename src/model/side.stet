// One office's side of a shipment, and the ways in which it can change.
import calls
import /share/details { Details }
import /share/figures { Figures, Money, QuotedCharge, cents_quoted }
import /share/split { Totals }

// Where things stand with the part of an overrun that isn't shared.
pub type Request = not_asked | asked(reason: Text) | declined(reason: Text)

// A quote that the other office hasn't accepted. `changed_at` is when its charges were last edited.
pub data OpenQuote { given_at: Moment, changed_at: Moment? = none, refusal: Text? = none }

// A higher quote that waits for the other office. Its id tells it from an earlier one that reads
// the same. One that has `for_details` is a *price*, which answers a proposal to have those.
pub data Requote { id: Text, charges: List<QuotedCharge>, reason: Text, for_details: Details? }

// The most of an office's cost that the other shares, once it has accepted the quote. `agreed` is
// how much of that total it agreed to earlier, as an overrun.
pub data SharingLimit { total: Money, agreed: Money }

pub data Side {
  figures: Figures = Figures {},
  has_quoted: Bool = false,
  is_final: Bool = false,
  agreed: Money = 0,  // how much of its overrun the other office has agreed to share
  request: Request = :not_asked,

  // This is none before the quote is given and once it's accepted, so the quotes that earlier
  // releases saved count as accepted.
  open_quote: OpenQuote? = none,
  requote: Requote? = none,
}

pub fn Side.totals(self) -> Totals { Totals(@figures, @agreed) }

pub fn Side.limit(self) -> SharingLimit {
  claim result.total.units == cents_quoted(@figures) + @agreed.units and result.agreed == @agreed

  SharingLimit { total: @figures.quoted() + @agreed, agreed: @agreed }
}

// Gives the limit as it would be if the waiting requote were accepted.
pub fn Side.requote_limit(self) -> SharingLimit? {
  waiting = try @requote
  var requoted = copy self
  requoted.set_figures(@figures.requoted(waiting.charges))
  requoted.limit()
}

pub fn Side.is_blank(self) -> Bool { not @has_quoted and @figures.collected == 0 }

// A total of zero needs no answer.
pub fn Side.needs_acceptance(self) -> Bool { @open_quote is not none and @figures.quoted() > 0 }

pub fn Side.is_quote_accepted(self) -> Bool { @has_quoted and @open_quote is none }

pub fn Side.is_quote_waiting(self) -> Bool { @needs_acceptance() and @open_quote?.refusal is none }

pub fn Side.is_quote_declined(self) -> Bool {
  @needs_acceptance() and @open_quote?.refusal is not none
}

pub fn Side.is_ready(self) -> Bool { @is_final and not @needs_acceptance() }

pub fn Side.has_price(self) -> Bool { @requote?.for_details is not none }

pub fn Side.has_plain_requote(self) -> Bool { @requote is not none and not @has_price() }

pub fn Side.without_price(self) -> Side {
  if @has_price() { Side { ..self, requote: none } } else { self }
}

pub fn Side.enter(edit self, entered: Figures, now: Moment) {
  claim fails == (old @has_quoted and entered.quoted() > (old @figures).quoted())
  claim if succeeds { @figures == entered }

  if @has_quoted and entered.quoted() > @figures.quoted() {
    fail calls.invalid(
      "Your quote came to {@figures.quoted()}, and can't be raised. Requote, or else enter the extra as paid, and ask the other office to share it."
    )
  }

  is_quote_edited = entered.quoted_charges() != @figures.quoted_charges()
  if is_quote_edited { @requote = none }
  if edit @open_quote is some(open) {
    if is_quote_edited { open.changed_at = now }
    if entered.quoted() < @figures.quoted() { open.refusal = none }
  }

  if not entered.charges.is_empty() { @give_quote(now) }
  @set_figures(entered)
}

fn Side.set_figures(edit self, entered: Figures) {
  if entered.overrun() != @figures.overrun() { @request = :not_asked }

  // Otherwise what's left of an old agreement would cover a later, different overrun.
  @agreed = min(@agreed, entered.overrun())
  @figures = entered
  @is_final = false
}

pub fn Side.mark_final(edit self, now: Moment) {
  if not @figures.is_all_paid() {
    fail calls.invalid("Enter what you paid for every charge first.")
  }

  // An office that finishes with no charges has quoted nothing.
  @give_quote(now)
  @is_final = true
}

fn Side.give_quote(edit self, now: Moment) {
  if @has_quoted { return }
  @has_quoted = true
  @open_quote = OpenQuote { given_at: now }
}

pub fn Side.accept_quote(edit self) { @open_quote = none }

pub fn Side.accept_requote(edit self) {
  claim (old self).requote_limit() == @limit()

  waiting = @requote.take() else panic("it was shown as waiting")
  if not @figures.is_kept_by(waiting.charges) { panic("an edit of the charges ends a requote") }
  @set_figures(@figures.requoted(waiting.charges))
  @open_quote = none
}

// `shown` is the amount that was on the other office's screen.
pub fn Side.agree(edit self, shown: Money) {
  claim @agreed == old @agreed + shown

  @agreed += shown
  @request = :not_asked
}

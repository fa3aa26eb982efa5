// One office's side of a shipment, and the ways in which it can change.
import calls
import /share/figures { Figures, Money }
import /share/split { Totals }

// Where things stand with the part of an overrun that isn't shared.
pub type Request = not_asked | asked(reason: Text) | declined(reason: Text)

pub data Side {
  figures: Figures = Figures {},
  has_quoted: Bool = false,
  is_final: Bool = false,
  agreed: Money = 0,  // how much of its overrun the other office has agreed to share
  request: Request = :not_asked,
}

pub fn Side.totals(self) -> Totals { Totals(@figures, @agreed) }

pub fn Side.is_blank(self) -> Bool { not @has_quoted and @figures.collected == 0 }

pub fn Side.enter(edit self, entered: Figures) {
  claim fails == (old @has_quoted and entered.quoted() > (old @figures).quoted())
  claim if succeeds { @figures == entered }

  if @has_quoted and entered.quoted() > @figures.quoted() {
    fail calls.invalid(
      "Your quote came to {@figures.quoted()}, and can't be raised. Enter the extra as paid, and ask the other office to share it."
    )
  }

  if entered.overrun() != @figures.overrun() { @request = :not_asked }

  // Otherwise what's left of an old agreement would cover a later, different overrun.
  @agreed = min(@agreed, entered.overrun())
  @figures = entered
  @has_quoted = @has_quoted or not entered.charges.is_empty()
  @is_final = false
}

pub fn Side.mark_final(edit self) {
  if not @figures.is_all_paid() {
    fail calls.invalid("Enter what you paid for every charge first.")
  }

  // An office that finishes with no charges has quoted nothing.
  @has_quoted = true
  @is_final = true
}

// `shown` is the amount that was on the other office's screen.
pub fn Side.agree(edit self, shown: Money) {
  claim @agreed == old @agreed + shown

  @agreed += shown
  @request = :not_asked
}

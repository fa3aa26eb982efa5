// One office's side of a shipment, and the ways in which it can change.
import calls
import /share/figures { Figures }
import /share/split { Totals }

pub data Side { figures: Figures = Figures {}, has_quoted: Bool = false, is_final: Bool = false }

pub fn Side.totals(self) -> Totals { Totals(@figures, 0) }

pub fn Side.enter(edit self, entered: Figures) {
  claim fails == (old @has_quoted and entered.quoted() > (old @figures).quoted())
  claim if succeeds { @figures == entered }

  if @has_quoted and entered.quoted() > @figures.quoted() {
    fail calls.invalid(
      "Your quote came to {@figures.quoted()}, and can't be raised. Enter the extra as paid, and ask the other office to share it."
    )
  }

  @figures = entered
  @has_quoted = @has_quoted or not entered.charges.is_empty()
  @is_final = false
}

pub fn Side.mark_final(edit self) {
  if not @figures.is_all_paid() {
    fail calls.invalid("Enter what you paid for every charge first.")
  }

  // An office that finishes with no charges has quoted nothing.
  @has_quoted = true
  @is_final = true
}

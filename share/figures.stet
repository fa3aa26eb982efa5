// What one office enters for a shipment.
import fields

pub type Money = Decimal(2)

pub type Amount = Money where 0 <= it <= 99_999_999.99, "Enter an amount from 0 to 99,999,999.99."

pub type ChargeName = Text
  where not it.is_blank() and it.char_count() <= 60, "Name the charge, in up to 60 characters."

// One cost, such as trucking. `paid` is none until the invoice has come.
pub data Charge { key id: Int, name: ChargeName, quoted: Amount, paid: Amount? = none }

pub Charge is fields.Fields

pub const max_charges = 30

pub data Figures { charges: List<Charge> = [], collected: Amount = 0 }
  where @charges.size <= max_charges and has_distinct_ids(@charges)

// The page tells rows apart by their ids, so one office could otherwise break the other's screen.
fn has_distinct_ids(charges: [Charge]) -> Bool {
  charges.all(charge => charges.count(other => other.id == charge.id) == 1)
}

pub fn Figures.quoted(self) -> Money {
  claim result.units == cents_quoted(self)

  @charges.sum(charge => charge.quoted)
}

// Until a charge is paid, its quote is the best guess at it.
pub fn Figures.cost(self) -> Money {
  claim result.units == cents_spent(self)

  @charges.sum(charge => charge.paid else charge.quoted)
}

pub fn Figures.overrun(self) -> Money {
  claim result.units == max(cents_spent(self) - cents_quoted(self), 0)

  max(@cost() - @quoted(), 0)
}

pub fn Figures.is_all_paid(self) -> Bool { @charges.all(charge => charge.paid is not none) }

pub fn Figures.has_moved_money(self) -> Bool {
  @collected > 0 or @charges.any(charge => (charge.paid else 0) > 0)
}

pub type ChargeChange = added(Charge) | edited(was: Charge, now: Charge) | removed(Charge)

pub fn Figures.changes_since(self, earlier: Figures) -> List<ChargeChange> {
  var changes = List<ChargeChange>()
  for now in @charges {
    match earlier.charges.first_where(was => was.id == now.id) {
      some(was) => if was != now { changes.push(:edited(was, now)) }
      none => changes.push(:added(now))
    }
  }

  for was in earlier.charges {
    if not @charges.any(now => now.id == was.id) { changes.push(:removed(was)) }
  }

  changes
}

// ## Quotes

// What the other office is asked to accept of a charge, which leaves out what was paid.
pub data QuotedCharge { key id: Int, name: ChargeName, quoted: Amount }

pub fn Figures.quoted_charges(self) -> List<QuotedCharge> {
  claim is_quoted_as(self, result)

  @charges.map(charge => QuotedCharge { id: charge.id, name: charge.name, quoted: charge.quoted })
}

pub fn total_of(charges: [QuotedCharge]) -> Money { charges.sum(charge => charge.quoted) }

// What an office asks to have in place of its quote.
pub data NewQuote { charges: List<QuotedCharge> }
  where @charges.size <= max_charges and has_distinct_ids(@charges.map(charge => charge.unpaid()))

fn QuotedCharge.unpaid(self) -> Charge { Charge { id: @id, name: @name, quoted: @quoted } }

// A requote may add charges, but has to keep these, or what was paid for one would be lost.
pub fn Figures.is_kept_by(self, wanted: [QuotedCharge]) -> Bool {
  @charges.all(charge => wanted.any(kept => kept.id == charge.id and kept.name == charge.name))
}

pub fn Figures.requoted(self, wanted: [QuotedCharge]) -> Figures {
  charges = wanted.map(charge => Charge {
    ..charge.unpaid(),
    paid: @charges.first_where(was => was.id == charge.id)?.paid,
  })

  Figures { charges, collected: @collected }
}

// ## What the claims measure against
// These share no code with the sums above, so that one slip can't change both.

pub spec fn cents_quoted(entered: Figures) -> Int {
  entered.charges.sum(charge => charge.quoted.units)
}

pub spec fn is_quoted_as(entered: Figures, quote: [QuotedCharge]) -> Bool {
  entered.charges.size == quote.size and every i, charge in entered.charges {
    charge.id == quote[i].id and charge.name == quote[i].name and charge.quoted == quote[i].quoted
  }
}

pub spec fn cents_spent(entered: Figures) -> Int {
  entered.charges.sum(charge => if charge.paid is some(paid) {
    paid.units
  } else {
    charge.quoted.units
  })
}

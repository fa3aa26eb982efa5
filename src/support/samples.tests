// The dates, details and figures that the tests share.
import time { YearMonth }
import /share/details { Details, Mode }
import /share/figures { Amount, Charge, Figures, NewQuote }

// A scene starts on March 1, 2027, so all but the last of these have ended.
pub const november = YearMonth { year: 2026, month: 11 }
pub const december = YearMonth { year: 2026, month: 12 }
pub const january = YearMonth { year: 2027, month: 1 }
pub const february = YearMonth { year: 2027, month: 2 }
pub const march = YearMonth { year: 2027, month: 3 }

pub const in_november = "2026-11-10"
pub const in_february = "2027-02-10"

pub fn sample_details(reference: Str, departs_on: Str = in_february) -> Details {
  Details {
    reference,
    customer: "Nordic Tools",
    origin: "Ningbo",
    destination: "Bremen",
    departs_on: time.Date.parse(departs_on) else panic("that's a date"),
  }
}

pub fn by_mode(mode: Mode, reference: Str = "HAM-1") -> Details {
  Details { ..sample_details(reference, in_november), mode }
}

pub fn one_charge(quoted: Amount, paid: Amount?, collected: Amount = 0) -> Figures {
  Figures { charges: [Charge { id: 1, name: "Freight", quoted, paid }], collected }
}

// A requote of the charge that `one_charge` makes.
pub fn single(quoted: Amount) -> NewQuote {
  NewQuote { charges: one_charge(quoted, none).quoted_charges() }
}

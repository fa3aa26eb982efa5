// Puts a change to a booking into words, for the notices and the history.
import locale
import ../../share/details { BookingChange, Details }

pub fn aim_of(change: BookingChange) -> Text {
  if change is :cancellation { "cancel the shipment" } else { "change the details" }
}

// Gives the old and new value of each detail that would change.
pub fn changed_values(booking: Details, change: BookingChange) -> List<Text> {
  :new_details(wanted) = change else return []
  differences(listed_details(booking), listed_details(wanted))
}

fn listed_details(details: Details) -> List<Fact> {
  [
    Fact { label: "Reference", value: details.reference },
    Fact { label: "Customer", value: details.customer },
    Fact { label: "From", value: details.origin },
    Fact { label: "To", value: details.destination },
    Fact { label: "Mode", value: details.mode.title },
    Fact { label: "Departure", value: locale.date(details.departs_on) },
  ]
}

pub data Fact { label: Text, value: Text }

// The two lists have the same labels, in the same order.
pub fn differences(was: [Fact], now: [Fact]) -> List<Text> {
  var changes = List<Text>()
  for i, fact in now {
    if fact != was[i] { changes.push("{fact.label}: {was[i].value} → {fact.value}") }
  }

  changes
}

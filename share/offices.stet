// The two offices, and what they've agreed to call themselves and to settle in.
import json { Json }

pub type Office = forwarder | partner

pub table Office.other(self) -> Office {
  :forwarder => :partner
  :partner   => :forwarder
}

pub type OfficeName = Text
  where not it.is_blank() and it.char_count() <= 24, "Enter a name of up to 24 characters."

// Each of these has cents, since amounts are kept to two places.
pub table Currency | code: Str | title: Str {
  usd              | "USD"     | "US dollar"
  eur              | "EUR"     | "Euro"
  gbp              | "GBP"     | "Pound sterling"
  cny              | "CNY"     | "Chinese yuan"
  hkd              | "HKD"     | "Hong Kong dollar"
  sgd              | "SGD"     | "Singapore dollar"
  aud              | "AUD"     | "Australian dollar"
  cad              | "CAD"     | "Canadian dollar"
  chf              | "CHF"     | "Swiss franc"
  aed              | "AED"     | "UAE dirham"
  inr              | "INR"     | "Indian rupee"
}

pub data Partnership { forwarder: OfficeName, partner: OfficeName, currency: Currency }

pub Partnership is Json

pub fn Partnership.name(self, office: Office) -> Text {
  match office {
    :forwarder => @forwarder
    :partner => @partner
  }
}

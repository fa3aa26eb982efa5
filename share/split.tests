// Each answer here was worked out by hand.

// The forwarder bills the customer 3,000, and its own leg costs the 400 that it quoted.
const on_quote = Totals { quoted: 400, cost: 400, collected: 3_000 }

// Gives what the forwarder earns, what the partner earns, and what the partner is due.
fn outcome(partner: Totals, booked_by: Office = :forwarder) -> Text {
  result = Split(on_quote, partner, booked_by)
  "{result.forwarder.earned()} {result.partner.earned()} {result.partner.due()}"
}

test "the partner gets its costs back, and half of the profit" {
  expect outcome(Totals { quoted: 2_000, cost: 2_000, collected: 0 }) == "300.00 300.00 2300.00"
}

test "a saving is shared, but an overrun isn't" {
  expect outcome(Totals { quoted: 2_000, cost: 1_900, collected: 0 }) == "350.00 350.00 2250.00"
  expect outcome(Totals { quoted: 2_000, cost: 2_500, collected: 0 }) == "300.00 -200.00 2300.00"
}

test "only the agreed part of an overrun is shared" {
  expect outcome(Totals { quoted: 2_000, cost: 2_500, collected: 0, agreed: 200 })
    == "200.00 -100.00 2400.00"
}

test "a partner that collected more than its share owes the rest" {
  expect outcome(Totals { quoted: 100, cost: 100, collected: 5_000 }) == "3750.00 3750.00 -1150.00"
}

test "an odd cent falls in the booking office's favor, in a profit or a loss" {
  gain = Totals { quoted: 2_599.97, cost: 2_599.97, collected: 0 }
  expect outcome(gain, :forwarder) == "0.02 0.01 2599.98"
  expect outcome(gain, :partner) == "0.01 0.02 2599.99"

  loss = Totals { quoted: 2_700.01, cost: 2_700.01, collected: 0 }
  expect outcome(loss, :forwarder) == "-50.00 -50.01 2650.00"
  expect outcome(loss, :partner) == "-50.01 -50.00 2650.01"
}

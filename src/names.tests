// Writes one name in two of the ways that keyboards and pasting give, wherever names are compared.
import calls { Edit }
import server/scenarios
import ../share/offices { Partnership }
import ./account
import ./bookings
import ./main { play }
import ./partnership
import ./support/samples { sample_details }
import ./support/steps { book, rename_from }
import ./support/users { signed_in }

type Way = Int where 0 <= it <= 3

// Each row has four ways to write one character of "HÉ-1 S".
const ways: [[Str; 4]; 6] = [
  ["H", "h", "Ｈ", "ｈ"],
  ["É", "é", "E\u{301}", "ｅ\u{301}"],
  ["-", "\u{2011}", "\u{2013}", "\u{2212}"],
  ["1", "１", "1\u{200b}", "\u{ad}1"],
  [" ", "  ", "\u{a0}", "\u{3000}\u{200e}\n"],
  ["S", "s", "Ｓ", "ｓ"],
]

const margins: [Str; 4] = ["", " ", "\u{202a}\u{1d}", "\u{feff}\t"]

data Spelling { characters: [Way; 6], start: Way, end: Way }

// `number` keeps one trial's names apart from another's. Leaving out a character gives another
// name.
fn Spelling.text(self, number: Int, left_out: Int? = none) -> Text {
  var text = "{margins[@start]}{number}"
  for i, way in @characters {
    if left_out != i { text.add(ways[i][way]) }
  }

  text + margins[@end]
}

test "two references, or the offices' names, clash just when they read the same" (
  trials: [(Spelling, Spelling); 12],
) with scenarios {
  set_time_limit(2m)
  play(() => {
    admin = signed_in("admin")
    for number, (first, second) in trials {
      left_out = if number < ways.size { some(number) } else { none }
      (taken, wanted) = (first.text(number), second.text(number, left_out))
      (_, other) = (book(admin, taken), book(admin, "{number}"))
      renaming = Edit.of(sample_details("{number}"), sample_details(wanted))
      is_renaming_refused = admin.send(Server.bookings.update(other, renaming)) fails _
      expect is_renaming_refused == (left_out is none)
      expect book(admin, wanted) fails e and e.message.contains("already a shipment")

      present = admin.send(Server.account.me()).partnership
      naming = Edit.of(present, Partnership { ..present, forwarder: taken, partner: wanted })
      is_naming_refused = admin.send(Server.partnership.update(naming)) fails _
      expect is_naming_refused == (left_out is none)
    }
  })
}

test "two customers are renamed together just when they read the same" (
  trials: [(Spelling, Spelling); 12],
) with scenarios {
  set_time_limit(2m)
  play(() => {
    admin = signed_in("admin")
    for number, (first, second) in trials {
      left_out = if number < ways.size { some(number) } else { none }
      id = book(admin, "A-{number}", customer: first.text(number))
      _ = book(admin, "B-{number}", customer: second.text(number, left_out))
      expect rename_from(admin, id, "Renamed").0 == if left_out is none { 2 } else { 1 }
    }
  })
}

import calls { Edit }
import time { YearMonth }
import server/scenarios { TestClient }
import ../share/details { Details }
import ../share/figures { Money }
import ./bookings { book, sample_details }
import ./closing { book_ready }
import ./main { play }
import ./partnership { two_offices }
import ./sides { file_of, one_charge, save_figures }
import ./statements

const november = YearMonth { year: 2026, month: 11 }
const departure = "2026-11-10"

fn edit_details(clerk: TestClient, id: Str, wanted: Details) {
  _ = clerk.send(Server.bookings.update(id, Edit.of(file_of(clerk, id).details, wanted)))
}

fn by_air() -> Details { Details { ..sample_details("HAM-1", departure), mode: :air } }

fn due_to_partner(clerk: TestClient, month: YearMonth) -> Money {
  clerk.send(Server.statements.get(month)).total.partner.due()
}

test "moving a departure to 2099 doesn't empty its month's statement" with scenarios {
  play(() => {
    (ann, wei) = two_offices(:manager)
    id = book_ready(ann, wei, "HAM-1", departure)
    edit_details(ann, id, sample_details("HAM-1", "2099-01-01"))
    expect due_to_partner(wei, november) == 2_300
  })
}

test "sea doesn't become air after the other office has quoted" with scenarios {
  play(() => {
    (ann, wei) = two_offices()
    id = book(ann, "HAM-1", departure)
    save_figures(wei, id, one_charge(2_000, none))
    edit_details(ann, id, by_air())
    expect file_of(wei, id).details.mode is :sea
  })
}

test "an office can't cancel what it has quoted alone" with scenarios {
  play(() => {
    (ann, wei) = two_offices()
    id = book(ann, "HAM-1", departure)
    save_figures(ann, id, one_charge(400, none))
    ann.send(Server.bookings.cancel(id))
    expect file_of(wei, id).status is not :canceled
  })
}

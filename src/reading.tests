// Long amounts and references can be read at any width. test/readable.py tries every screen.
import calls { Edit }
import test_tabs { BrowserTab, css }
import server/scenarios { TestClient }
import ../share/figures { Figures }
import ../share/offices { Partnership }
import ./account
import ./main { play }
import ./partnership
import ./support/samples { in_november, one_charge }
import ./support/steps { book, make_ready }
import ./support/users { admin_of, two_offices }

const widths = [360, 1_280, 1_920]

fn offices_in_dirhams() -> (TestClient, TestClient) {
  (offices, admin) = (two_offices(), admin_of(:forwarder))
  present = admin.send(Server.account.me()).partnership
  _ = admin.send(Server.partnership.update(Edit.of(present, Partnership {
    ..present,
    currency: :aed,
  })))

  offices
}

// Returns Ann, and the ids of two shipments whose references differ only in the last digit.
fn two_bills_of_lading() -> (TestClient, List<Text>) {
  (ann, wei) = offices_in_dirhams()
  large = book(ann, "HLCUHAM261101234", in_november)
  make_ready(
    ann,
    wei,
    large,
    one_charge(40_000, 40_000, collected: 300_000),
    one_charge(200_000, 245_000),
  )
  small = book(ann, "HLCUHAM261101235", in_november)
  make_ready(
    ann,
    wei,
    small,
    one_charge(4_000, 4_000, collected: 30_000),
    one_charge(20_000, 24_500),
  )
  (ann, [large, small])
}

fn longest_shipment() -> (TestClient, Text) {
  (ann, wei) = offices_in_dirhams()
  id = book(ann, "W".repeat(30), in_november)
  make_ready(ann, wei, id, one_charge(99_999_999.99, 99_999_999.99), Figures {})
  (ann, id)
}

fn amounts(tab: BrowserTab, selector: Str) -> List<Text> {
  tab.texts(css(selector)).map(amount => amount.replace("\u{a0}", " "))
}

// `holders` are the elements that each have one amount or reference.
fn expect_readable(tab: BrowserTab, holders: Str) {
  expect not tab.overflows_horizontally(css(holders))
  expect not tab.overflows_horizontally(css("html"))

  // A row of one line is about 40 pixels high.
  expect tab.bounding_box(css(".worksheet .total")).height < 50.0
}

test "six-figure amounts in dirhams are whole, and on one line with their signs"
    with scenarios, test_tabs {
  set_time_limit(2m)
  play(() => {
    (ann, ids) = two_bills_of_lading()
    tab = ann.open_tab("/")
    for width in widths {
      tab.resize(width, 1_200)
      tab.visit("/statements/2026-11")
      expect amounts(tab, ".lines .figure")[2..5]
        == ["-AED 45,000.00", "AED 30,000.00", "AED 260,000.00"]
      expect amounts(tab, ".total .ours") == ["-AED 253,000.00"]
      expect_readable(tab, ".lines td:has(.figure)")
      for id in ids {
        tab.visit("/shipments/{id}")
        expect_readable(tab, ".sums dd")
      }
    }
  })
}

test "so is the largest amount that can be entered" with scenarios, test_tabs {
  set_time_limit(2m)
  play(() => {
    (ann, id) = longest_shipment()
    tab = ann.open_tab("/")
    for width in widths {
      tab.resize(width, 1_200)
      for (address, holders) in [
        ("/statements/2026-11", ".lines td:has(.figure)"),
        ("/shipments/{id}", ".sums dd"),
      ] {
        tab.visit(address)
        expect amounts(tab, ".total :is(.ours, .theirs)")
          == ["AED 50,000,000.00", "-AED 50,000,000.00"]
        expect_readable(tab, holders)
      }
    }
  })
}

test "a statement shows each reference whole" with scenarios, test_tabs {
  set_time_limit(2m)
  is_longest = each(false, true)
  play(() => {
    ann = if is_longest { longest_shipment().0 } else { two_bills_of_lading().0 }
    references: List<Text> = if is_longest {
      ["W".repeat(30)]
    } else {
      ["HLCUHAM261101234", "HLCUHAM261101235"]
    }

    tab = ann.open_tab("/")
    for width in widths {
      tab.resize(width, 1_200)
      tab.visit("/statements/2026-11")
      expect tab.texts(css(".lines a")) == references
      expect_readable(tab, ".lines td:has(a)")

      // A cell cuts off text that only reaches its padding, too. The customer's line ends at that.
      room = tab.bounding_boxes(css(".lines .under"))[0].width
      expect tab.bounding_boxes(css(".lines a")).all(link => link.width <= room)

      tab.click(references[0])
      expect tab.texts(css("h1")) == references[..1]
      expect_readable(tab, "h1")
    }
  })
}

import test_tabs { BrowserTab, css }
import server/scenarios { becomes_true, kill, start }
import ../share/figures { Figures }
import ./main { play }
import ./overruns
import ./payments
import ./support/example { book_ready, two_months }
import ./support/samples { by_mode, february, in_november, january, november, one_charge, single }
import ./support/steps {
  accept_quotes, answer_with, book, close_month, edit_details, make_ready, own_overrun, requote,
  save_figures, save_final,
}
import ./support/users { admin_of, invited, name_offices, two_offices }

test "a manager reads the month's lines and closes it" with scenarios, test_tabs {
  play(() => {
    tab = two_months().0.open_tab("/statements")
    tab.click("February 2027")
    expect tab.is_visible("Hamburg owes Shanghai $1,610.00")
    expect tab.is_visible("Shared profit of $580.00 on 3 shipments")
    expect tab.texts(css(".list a")) == ["SHA-4"] and tab.has_text(css(".alert"), "HAM-2")
    expect tab.texts(css(".worksheet .ours"))
      == ["$3,000.00", "-$1,130.00", "$1,870.00", "$290.00", "-$30.00", "$260.00", "-$1,610.00"]

    figures = tab.texts(css(".lines .figure"))
    expect figures[0..6] == ["$80.00", "$0.00", "$0.00", "$40.00", "$0.00", "$40.00"]
    expect figures[6..12] == ["$600.00", "$0.00", "-$200.00", "$300.00", "$2,600.00", "-$2,300.00"]
    expect figures[12..] == ["-$100.00", "-$30.00", "$0.00", "-$80.00", "-$730.00", "$650.00"]

    tab.click("Close the month")
    expect tab.has_text(css("dialog"), "Hamburg owes Shanghai $1,610.00.")
    tab.click("Close it")
    expect tab.is_visible("Closed by Ann on Mar 1, 2027") and not tab.is_visible("Close the month")
    expect tab.texts(css(".lines .figure")) == figures
      and tab.is_visible("Hamburg owes Shanghai $1,610.00")
    expect tab.texts(css(".lines :is(a, .badge)")) == ["HAM-1", "Correction", "HAM-2", "SHA-3"]
  })
}

test "a waiting requote on one of the lines gets a warning, and doesn't hold up the close"
    with scenarios, test_tabs {
  play(() => {
    (ann, wei) = two_offices(:manager)
    requote(wei, book_ready(ann, wei, paid: 2_450), single(2_300))
    _ = book_ready(ann, wei, "HAM-2")
    left_out = book(ann, "HAM-3", in_november)
    save_figures(wei, left_out, one_charge(2_000, none))
    requote(wei, left_out, single(2_300))

    tabs = [ann, wei].map(manager => manager.open_tab("/statements/2026-11"))
    for tab in tabs {
      expect tab.texts(css(".alert")) == [
        "There's a requote waiting on HAM-1. Whatever is accepted after the close goes on a later statement.",
      ]
    }

    tabs[0].click("Close the month")
    tabs[0].click("Close it")
    expect tabs[0].is_visible("Closed by Ann on Mar 1, 2027") and tabs[0].count(css(".alert")) == 0
  })
}

test "a request, a requote and a price each get their own warning, whichever office's they are"
    with scenarios, test_tabs {
  is_forwarders = each(true, false)
  play(() => {
    (ann, wei) = two_offices(:manager)
    (booker, other) = if is_forwarders { (ann, wei) } else { (wei, ann) }
    ids = ["A", "B", "C"].map(it => book_ready(booker, other, it, in_november, paid: 2_200))
    other.send(Server.overruns.ask(own_overrun(other, ids[0]), "Storage"))
    for id in ids[..2] { requote(booker, id, single(450)) }
    for i, reference in ["B", "C"] {
      edit_details(booker, ids[i + 1], by_mode(:air, reference))
      answer_with(other, ids[i + 1], single(7_000))
    }

    expect ann.open_tab("/statements/2026-11").texts(css(".alert")) == [
      "There's an unanswered request to share an overrun on A. Whatever is agreed after the close goes on the next statement.",
      "There's a requote waiting on A and B. Whatever is accepted after the close goes on a later statement.",
      "There's a requote waiting on B and C, as the price of a proposed change. The proposal and its price lapse at the close.",
    ]
  })
}

test "a clerk at the other office sees the months from its side, and can't close one"
    with scenarios, test_tabs {
  play(() => {
    _ = two_months()
    tab = invited("Mei", :partner).open_tab("/statements")
    cells = tab.texts(css("tbody td"))
    expect cells[..6] == ["February 2027", "Not closed yet", "3", "$580.00", "$90.00", "$1,610.00"]
    expect cells[6..]
      == ["January 2027", "Awaiting payment", "1", "$600.00", "$300.00", "$2,300.00"]
    tab.click("February 2027")
    expect tab.is_visible("Hamburg owes Shanghai $1,610.00")
      and not tab.is_visible("Close the month")
    tab.visit("/statements/2026-12")
    expect tab.is_visible("Nothing was settled in December 2026.")
  })
}

test "a statement that changes while the manager is confirming isn't closed"
    with scenarios, test_tabs {
  play(() => {
    (ann, wei) = two_months()
    tab = ann.open_tab("/statements/2027-02")
    tab.click("Close the month")
    _ = book_ready(ann, wei, "HAM-5", "2027-02-27")
    expect becomes_true(15s, () => tab.has_text(css("body"), "$3,910.00"))
    tab.click("Close it")
    expect tab.has_text(css("body"), "has changed since")
    expect ann.send(Server.statements.get(february)).closed is none
  })
}

test "a closed statement reads the same after a correction and a restart" with scenarios {
  play(() => {
    (ann, wei) = two_months()
    closed = ann.send(Server.statements.get(january))
    save_final(wei, closed.lines[0].shipment_id, one_charge(100, 100))
    _ = close_month(wei, february)
    kill()
    start([])
    expect ann.send(Server.statements.get(january)) == closed
  })
}

// Gives all that the statement says on the screen, on paper and in its spreadsheet. A printout has
// the frame too.
fn readings_of(tab: BrowserTab) -> List<Text> {
  tab.set_printing(true)
  on_paper = tab.texts(css("body"))
  tab.set_printing(false)
  tab.click("Download CSV")
  tab.texts(css("main"))
    + on_paper
    + [tab.downloads().last()?.text() else panic("it was just downloaded")]
}

test "a closed statement keeps the offices' names, and the other screens follow the new ones"
    with scenarios, test_tabs {
  set_time_limit(2m)
  play(() => {
    (ann, wei) = two_offices(:manager)
    for day in [in_november, "2026-12-10"] { _ = book_ready(ann, wei, day, day) }
    _ = close_month(ann, november)
    tabs = [ann, wei].map(manager => manager.open_tab("/statements/2026-11"))
    at_the_close = tabs.map(readings_of)
    expect at_the_close[1][1].contains("Printed for Shanghai")

    name_offices(admin_of(:partner), "Shanghai", "Hamburg")
    kill()
    start([])
    for i, tab in tabs {
      tab.reload()
      expect tab.is_visible("Hamburg owes Shanghai $2,300.00")
      expect readings_of(tab) == at_the_close[i]
    }

    wei.send(Server.payments.confirm(november))
    for i, tab in tabs {
      tab.reload()
      expect tab.is_visible("Hamburg paid Shanghai $2,300.00")
      expect readings_of(tab).last() == at_the_close[i].last()
      tab.visit("/statements/2026-12")
      expect tab.is_visible("Shanghai owes Hamburg $2,300.00")
      tab.visit("/")
      expect tab.texts(css("h1")) == [["Shanghai and Hamburg", "Hamburg and Shanghai"][i]]
    }
  })
}

test "a close goes through if an office is renamed while it's being confirmed, with the new name"
    with scenarios, test_tabs {
  play(() => {
    (ann, wei) = two_offices(:manager)
    _ = book_ready(ann, wei, paid: 2_450)
    (admin, tab) = (admin_of(:partner), ann.open_tab("/statements/2026-11"))
    tab.click("Close the month")
    expect tab.has_text(css("dialog"), "Hamburg owes Shanghai $2,300.00.")
    name_offices(admin, "Hamburg", "Ningbo")
    tab.click("Close it")
    expect tab.is_visible("Closed by Ann on Mar 1, 2027")
    expect tab.is_visible("Hamburg owes Ningbo $2,300.00")

    name_offices(admin, "Hamburg", "Shanghai")
    tab.reload()
    expect tab.is_visible("Hamburg owes Ningbo $2,300.00")
  })
}

test "a statement downloads as a spreadsheet" with scenarios, test_tabs {
  play(() => {
    tab = two_months().1.open_tab("/statements/2027-02")
    tab.click("Download CSV")
    sheet = copy tab.downloads()[0]
    expect sheet.name == "statement-2027-02-draft.csv"

    // The writer is free to quote any cell, which means the same to a spreadsheet.
    text = sheet.text().replace("\"", "")
    expect text.lines()[0].ends_with("In hand at Shanghai,Due to Shanghai,Overrun borne by Hamburg")
    expect text.lines()[1..] == [
      "HAM-1,Nordic Tools,2027-01-10,Correction,USD,80.00,0.00,40.00,80.00,-40.00,0.00",
      "HAM-2,Nordic Tools,2027-02-05,Shipment,USD,600.00,200.00,100.00,-2200.00,2300.00,0.00",
      "SHA-3,Nordic Tools,2027-02-20,Shipment,USD,-100.00,0.00,-50.00,600.00,-650.00,30.00",
    ]
  })
}

test "a corrected shipment shows only what's left to settle" with scenarios, test_tabs {
  play(() => {
    (ann, _) = two_months()
    tab = ann.open_tab("/statements/2027-01")
    tab.click("HAM-1")
    expect tab.is_visible("Shanghai owes Hamburg $40.00")
    expect tab.is_visible("This correction goes on the February 2027 statement")
    _ = close_month(ann, february)
    expect becomes_true(15s, () => tab.is_visible("Hamburg owed Shanghai $2,260.00"))
  })
}

test "a statement halves a loss, and its odd cent falls in the booking office's favor"
    with scenarios, test_tabs {
  play(() => {
    (ann, wei) = two_offices(:manager)
    id = book(ann, "HAM-1", in_november)
    make_ready(ann, wei, id, one_charge(400.01, 400.01), Figures { collected: 300 })
    tab = ann.open_tab("/statements/2026-11")
    expect tab.is_visible("Shanghai owes Hamburg $350.01")
    expect tab.is_visible("Shared loss of $100.01 on 1 shipment")
    expect tab.texts(css(".worksheet thead th"))[1..3] == ["Hamburg", "Shanghai"]
    expect tab.texts(css(".worksheet tbody tr:nth-child(4) > *"))[..3]
      == ["Half of the shared loss", "-$50.00", "-$50.01"]
  })
}

test "both offices see the partner's overrun on the statement's line" with scenarios, test_tabs {
  play(() => {
    (ann, wei) = two_offices()
    _ = book_ready(ann, wei, paid: 2_450)
    (hers, his) = (ann.open_tab("/statements/2026-11"), wei.open_tab("/statements/2026-11"))
    expect hers.texts(css(".lines .figure"))[1..3] == ["$0.00", "-$450.00"]
    expect his.texts(css(".lines .figure"))[1..3] == ["-$450.00", "$0.00"]
    for tab in [hers, his] {
      expect tab.texts(css(".lines th"))[3..5] == ["Your overrun", "Their overrun"]
      expect tab.is_visible("Hamburg owes Shanghai $2,300.00")

      // The last column, which has what's due, isn't cut off on a laptop or on paper.
      for (width, is_printing) in [(1_280, false), (718, true)] {
        tab.resize(width, 800)
        tab.set_printing(is_printing)
        (frame, due) = (tab.bounding_box(css(".lines")), tab.bounding_box(css(".lines strong")))
        expect due.x + due.width <= frame.x + frame.width
      }
    }
  })
}

// Both offices quote 4 on each shipment, and each pays less, as much or more, in every mix.
test "each office's overruns on the worksheet can be traced to the lines, and in the spreadsheet"
    with scenarios, test_tabs {
  set_time_limit(2m)
  paid = [3, 4, 6].flat_map(forwarders => [2, 4, 9].map(partners => [forwarders, partners]))
  is_closed = each(false, true)
  play(() => {
    (ann, wei) = two_offices(:manager)
    (managers, names) = ([ann, wei], ["Hamburg", "Shanghai"])
    for number, amounts in paid {
      id = book(ann, "{number}", "2027-02-1{number}")
      for office in 0..2 {
        save_final(managers[office], id, one_charge(4, Money(amounts[office])))
      }

      accept_quotes(ann, wei, id)
    }

    if is_closed { _ = close_month(ann, february) }
    for reader in 0..2 {
      tab = managers[reader].open_tab("/statements/2027-02")
      tab.click("Download CSV")
      sheet =
        tab.downloads().last()?.text().replace("\"", "").lines().map(line => Text(line)) else []
      for author in 0..2 {
        overruns = paid.map(amounts => max(amounts[author] - 4, 0))
        (heading, side) = if author == reader {
          ("Your overrun", "ours")
        } else {
          ("Their overrun", "theirs")
        }

        expect tab.texts(css(".worksheet .{side}"))[4] == as_borne(overruns.sum())
        expect column(tab.texts(css(".lines th")), tab.texts(css(".lines td")), heading)
          == overruns.map(as_borne)

        cells = sheet.map(line => line.split(',').list().map(cell => Text(cell)))
        expect column(cells[0], cells[1..].flat_map(row => row), "Overrun borne by {names[author]}")
          == overruns.map(dollars => "{dollars}.00")
      }
    }
  })
}

fn as_borne(dollars: Int) -> Text {
  if dollars == 0 { "$0.00" } else { "-${dollars}.00" }
}

// `cells` has a table's rows one after another.
fn column(headings: [Text], cells: [Text], heading: Str) -> List<Text> {
  position = headings.find(heading) else return []
  cells.chunks(headings.size).map(row => copy row[position])
}

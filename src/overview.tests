import test_tabs { css }
import server/scenarios
import ./main { play }
import ./overruns
import ./payments
import ./support/example { book_ready, two_months }
import ./support/samples { by_mode, february, january, one_charge, single }
import ./support/steps {
  accept_quotes, answer_with, book, cancel_together, close_month, edit_details, own_overrun,
  requote, save_figures, save_final,
}
import ./support/users { two_offices }

test "each office sees the same balance, and its own work" with scenarios, test_tabs {
  play(() => {
    (ann, wei) = two_months()
    (hers, his) = (ann.open_tab("/"), wei.open_tab("/"))
    for tab in [hers, his] { expect tab.is_visible("Hamburg owes Shanghai $3,910.00") }
    expect hers.texts(css(".balance dd")) == ["$2,300.00 to pay", "$1,610.00 to pay"]
    expect his.texts(css(".balance dd")) == ["$2,300.00 to receive", "$1,610.00 to receive"]
    expect hers.texts(css(".queue :is(h2, a)"))
      == ["Needs your office", "HAM-2", "SHA-4", "Needs Shanghai"]
    expect his.texts(css(".queue :is(h2, a)"))
      == ["Needs your office", "Needs Hamburg", "HAM-2", "SHA-4"]

    expect hers.texts(css(".month .figure")) == ["$1,610.00", "$2,300.00"]
    bars = hers.bounding_boxes(css(".bar.we-pay"))
    expect (bars[0].width / bars[1].width).to_fixed(2) == "0.70"
    expect his.count(css(".bar")) == 2 and his.count(css(".bar.we-pay")) == 0
  })
}

test "a paid month leaves the balance, but a request outlasts its month" with scenarios, test_tabs {
  play(() => {
    (ann, wei) = two_months()
    wei.send(Server.payments.confirm(january))
    _ = close_month(ann, february)
    tab = ann.open_tab("/")
    expect tab.texts(css(".balance dd")) == ["$1,610.00 to pay", "Nothing"]
    expect tab.texts(css(".queue .badge"))
      == ["Answer their request to share", "Needs your figures"]
    expect tab.texts(css(".month .badge")) == ["Open", "Awaiting payment", "Paid"]
    _ = book_ready(wei, ann, "SHA-5", "2027-03-01")
    tab.reload()
    expect tab.texts(css(".balance dd")) == ["$1,610.00 to pay", "$2,300.00 to receive"]
    tab.click("March 2027")
    expect tab.texts(css(".list a")) == ["SHA-4"]
  })
}

test "a long queue shows the earliest departures, and links to the rest" with scenarios, test_tabs {
  play(() => {
    (ann, _) = two_offices()
    for number in reverse 1..=7 { _ = book(ann, "{number}", "2027-02-0{number}") }
    tab = ann.open_tab("/")
    expect tab.texts(css(".queue:first-child .list a")) == ["1", "2", "3", "4", "5", "6"]
    tab.click(css(".queue:first-child a", text: "See all 7"))
    expect tab.count(css(".row-link")) == 7
  })
}

test "a shipment on which neither side is final needs both offices" with scenarios, test_tabs {
  play(() => {
    (ann, wei) = two_offices()
    _ = book(ann, "HAM-1", "2026-11-10")
    for (clerk, other) in [(ann, "Shanghai"), (wei, "Hamburg")] {
      tab = clerk.open_tab("/")
      expect tab.texts(css(".queue .row > *")) == ["Needs your office", "1", "Needs {other}", "1"]
      expect tab.texts(css(".queue .badge")) == ["Needs your figures", "Waiting for {other}"]
    }
  })
}

test "whatever is left to do, each list and its link have just the shipments that need that office"
    with scenarios, test_tabs {
  set_time_limit(2m)
  play(() => {
    (ann, wei) = two_offices()
    clerks = [ann, wei]
    canceled = book(ann, "canceled")
    save_figures(ann, canceled, one_charge(400, none))
    cancel_together(ann, wei, canceled)

    // A number's bits say which sides are final, which have asked to share, and whether Ann has
    // proposed a change.
    var needing: List<List<Text>> = [[], []]
    for number in 0..32 {
      reference = number.zero_pad(2)
      id = book(ann, reference)
      bits = List.filled_by(5, bit => (number >> bit) & 1 == 1)
      (is_final, has_asked, is_proposed) = (bits[0..2], bits[2..4], bits[4])
      for office, clerk in clerks {
        over = one_charge(400, 450)
        if is_final[office] { save_final(clerk, id, over) } else { save_figures(clerk, id, over) }
        if has_asked[office] {
          clerk.send(Server.overruns.ask(own_overrun(clerk, id), "Storage"))
        }

        if not is_final[office] or has_asked[1 - office] or (is_proposed and office == 1) {
          needing[office].push(reference)
        }
      }

      accept_quotes(ann, wei, id)
      if is_proposed { edit_details(ann, id, by_mode(:air, reference)) }
    }

    for office, clerk in clerks {
      tab = clerk.open_tab("/")
      lists = [needing[office], needing[1 - office]]
      expect tab.texts(css(".queue .row .muted")) == lists.map(list => "{list.size}")
      for list in lists {
        tab.visit("/")
        tab.click("See all {list.size}")
        tab.type("Rows per page", "50")
        expect tab.texts(css(".row-link")).sorted() == list
      }
    }
  })
}

test "the overview says what there is to answer on each shipment" with scenarios, test_tabs {
  play(() => {
    (ann, wei) = two_offices()
    requote(wei, book_ready(ann, wei, paid: 2_450), single(2_300))
    id = book(ann, "HAM-2", "2026-11-10")
    save_figures(wei, id, one_charge(2_000, 2_200))
    wei.send(Server.overruns.ask(own_overrun(wei, id), "Storage"))
    tab = ann.open_tab("/")
    expect tab.texts(css(".queue:first-child .list :is(a, .badge)")) == [
      "HAM-1",
      "Answer their requote",
      "HAM-2",
      "Answer their request to share",
      "Answer their quote",
    ]
    expect tab.texts(css(".queue:last-child .list :is(a, .badge)"))
      == ["HAM-2", "Waiting for Shanghai"]
  })
}

test "all four can wait at once, and a price turns a proposal into a requote for its author"
    with scenarios, test_tabs {
  play(() => {
    (ann, wei) = two_offices()
    id = book(ann, "HAM-1", "2026-11-10")
    save_figures(wei, id, one_charge(2_000, none))
    accept_quotes(ann, wei, id)
    save_figures(ann, id, one_charge(400, 450))
    ann.send(Server.overruns.ask(own_overrun(ann, id), "Storage"))
    requote(ann, id, single(420))
    edit_details(ann, id, by_mode(:air))
    (hers, his, badges) = (ann.open_tab("/"), wei.open_tab("/"), css(".queue:first-child .badge"))
    expect hers.texts(badges) == ["Needs your figures"]
    expect his.texts(badges)
      == ["request to share", "proposal", "requote", "quote"].map(it => "Answer their {it}")

    answer_with(wei, id, single(7_000))
    for tab in [hers, his] { tab.reload() }
    expect hers.texts(badges) == ["Answer their requote"]
    expect his.texts(badges)
      == ["request to share", "requote", "quote"].map(it => "Answer their {it}")
  })
}

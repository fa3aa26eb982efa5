// Types into each form that a click can take off the screen, and then makes that click.
import test_tabs { css }
import server/scenarios
import ./main { play }
import ./overruns
import ./support/example { book_both_quoted }
import ./support/samples { by_mode, one_charge, single }
import ./support/steps { book, edit_details, own_overrun, requote, save_figures }
import ./support/users { two_offices }

test "no click outside a dialog, or on another tab, throws away what was typed"
    with scenarios, test_tabs {
  set_time_limit(2m)
  play(() => {
    (ann, wei) = two_offices(:manager)
    id = book_both_quoted(ann, wei, paid: 2_200)
    wei.send(Server.overruns.ask(own_overrun(wei, id), "Congestion"))
    save_figures(ann, id, one_charge(400, 450))
    requote(wei, id, single(2_100))
    proposed = book(wei, "SHA-2")
    save_figures(ann, proposed, one_charge(400, none))
    edit_details(wei, proposed, by_mode(:air, "SHA-2"))
    tab = ann.open_tab("/shipments/{id}")

    // Each has its screen, the button that opens it, and a field.
    dialogs: List<(Text, Text, Text)> = [
      ("/", "Book a shipment", "Customer"),
      ("/people", "Invite someone", "Their name"),
      ("/shipments/{id}", "Edit details", "Customer"),
      ("/shipments/{id}", "Rename this customer", "New name"),
      ("/shipments/{id}", "Edit figures", "Charge 1"),
      ("/shipments/{id}", "Ask Shanghai to share $50.00", "Why did it cost more than you quoted?"),
      ("/shipments/{id}", "Decline", "Why should it stay with Shanghai?"),
      ("/shipments/{id}", "Decline the quote", "What's wrong with this quote?"),
      ("/shipments/{id}", "Requote", "Why has the price gone up?"),
      ("/shipments/{id}", "Decline the requote", "Why should the quote stay as it is?"),
      ("/shipments/{proposed}", "Decline the proposal", "Why should it stay as it is?"),
      ("/shipments/{proposed}", "Name a new price", "Why has the price gone up?"),
    ]
    var lost = List<Text>()
    for (address, button, field) in dialogs {
      tab.visit(address)
      tab.click(button)
      tab.type(field, "Half written")
      tab.point_at(css("dialog"), -50.0, 20.0)
      tab.pointer_down()
      tab.pointer_up()
      if tab.count(css("dialog")) == 0 {
        lost.push(button)
        continue
      }

      expect tab.value(field) == "Half written"
      tab.click("Cancel")
    }

    panels: List<(Text, Text)> = [("History", "Your comment"), ("Our notes (0)", "Your note")]
    for (panel, field) in panels {
      tab.click(panel)
      tab.type(field, "For {panel}")
    }

    for (panel, field) in panels {
      tab.click(panel)
      if tab.value(field) != "For {panel}" { lost.push(panel) }
    }

    expect lost == []
  })
}

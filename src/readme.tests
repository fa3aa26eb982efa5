// Follows README.md's example through the page, press by press.
import test_tabs { BrowserTab, open_tab }
import server/scenarios { becomes_true, checkpoint }
import ./main { play }
import ./support/users { mailed_code, sign_in_by_form }

fn finish_figures(tab: BrowserTab, charge: Str, quoted: Str, paid: Str, collected: Str?) {
  tab.click("Enter figures")
  tab.click("Add a charge")
  tab.type("Charge 1", charge)
  tab.type("Quoted 1", quoted)
  tab.type("Paid 1", paid)
  if collected is some(amount) { tab.type("Collected from the customer", amount) }
  for button in ["Save figures", "Save this quote", "Mark as final"] { tab.click(button) }
}

test "the example leads from an empty server to a closed month" with scenarios, test_tabs {
  set_time_limit(2m)
  play(() => {
    (hers, since) = (open_tab("/"), checkpoint())
    sign_in_by_form(hers, "admin", "a-password")
    hers.click("Offices")
    hers.type("The forwarder's office", "Hamburg")
    hers.type("The partner office", "Shanghai")
    for button in ["Save", "People", "Invite its admin"] { hers.click(button) }
    hers.type("Their name", "Wei")
    hers.type("Their email", "wei@example.com")
    hers.click("Invite")

    his = open_tab("/reset#{mailed_code("wei", since)}", browser: "Wei's")
    his.type("Password", "wei-tries-halves")
    for button in ["Set password", "Sign in with it"] { his.click(button) }
    sign_in_by_form(his, "wei", "wei-tries-halves")

    for button in ["Shipments", "Book a shipment"] { hers.click(button) }
    hers.type("Reference", "HAM-1")
    hers.type("Customer", "Nordic Tools")
    hers.type("From", "Ningbo")
    hers.type("To", "Bremen")
    hers.type("Departure", "2026-11-10")
    hers.click("Book it")
    finish_figures(hers, "Handling", "400", "400", collected: "3000")
    for link in ["Shipments", "HAM-1"] { his.click(link) }
    finish_figures(his, "Freight", "2000", "2450", collected: none)

    for tab in [hers, his] {
      expect becomes_true(15s, () => tab.is_visible("Accept the quote"))
      for button in ["Accept the quote", "Accept it"] { tab.click(button) }
    }

    for button in ["Statements", "November 2026", "Close the month", "Close it"] {
      hers.click(button)
    }

    expect hers.is_visible("Closed by Admin on Mar 1, 2027")
    expect hers.is_visible("Hamburg owes Shanghai $2,300.00")
  })
}

import test_tabs { css }
import server/scenarios
import ./account
import ./main { play }
import ./support/steps { book }
import ./support/users { invited, signed_in }

test "the admin names the offices, and each sees its own name first" with scenarios, test_tabs {
  play(() => {
    tab = signed_in("admin").open_tab("/offices")
    tab.type("The forwarder's office", "Hamburg")
    tab.type("The partner office", "hamburg ")
    tab.click("Save")
    expect tab.is_visible("Give the two offices different names.")
    tab.type("The partner office", "Shanghai")
    tab.click("Save")
    expect invited("wei", :partner).open_tab("/").texts(css("h1")) == ["Shanghai and Hamburg"]
  })
}

test "a manager can't name the offices" with scenarios {
  play(() => {
    mei = invited("mei", :partner, :manager)
    present = mei.send(Server.account.me()).partnership
    renaming =
      Server.partnership.update(Edit.of(present, Partnership { ..present, partner: "Ningbo" }))
    expect mei.send(renaming) fails e and e.message == "Only an admin can do that."
  })
}

test "the currency can change until there's a shipment" with scenarios {
  play(() => {
    admin = signed_in("admin")
    dollars = admin.send(Server.account.me()).partnership
    euros = admin.send(Server.partnership.update(Edit.of(dollars, Partnership {
      ..dollars,
      currency: :eur,
    })))

    _ = book(admin, "HAM-1")
    expect admin.send(Server.partnership.update(Edit.of(euros, dollars))) fails e
      and e.message == "The currency can't change now that there are shipments."
  })
}

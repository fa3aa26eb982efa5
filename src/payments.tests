import tasks
import test_tabs
import server/scenarios { wait }
import ../share/figures { Figures }
import ./main { play }
import ./statements
import ./support/example { two_months }
import ./support/samples { february, in_november, january, november }
import ./support/steps { book, close_month, make_ready, save_final }
import ./support/users { invited, two_offices }

test "the office that's due confirms the payment, and nobody else can" with scenarios, test_tabs {
  play(() => {
    (ann, wei) = two_months()
    for other in [ann, invited("Mei", :partner)] {
      expect not other.send(Server.statements.get(january)).may_confirm_payment
      expect other.send(Server.payments.confirm(january)) fails e and e.kind is :forbidden
    }

    expect wei.send(Server.payments.confirm(february)) fails e
      and e.message == "That month hasn't been closed."

    tab = wei.open_tab("/statements/2027-01")
    tab.click("Confirm payment")
    expect tab.is_visible("Has your office received $2,300.00?")
    tab.click("We've received it")
    expect tab.is_visible("Hamburg paid Shanghai $2,300.00")
      and not tab.is_visible("Confirm payment")
    expect tab.is_visible("Payment confirmed by Wei on Mar 1, 2027")
  })
}

test "a payment that's confirmed again, even at the same moment, keeps its first signature"
    with scenarios {
  play(() => {
    (ann, wei) = two_months()
    managers = [wei, invited("Mei", :partner, :manager)]
    attempts = managers.map(manager => manager.new_call(Server.payments.confirm(january)))
    expect tasks.map_index(2, i => attempts[i].send()).all(reply => reply.status() == 200)
    first = ann.send(Server.statements.get(january)).paid
    expect first is not none

    wait(1h)
    for manager in managers {
      manager.send(Server.payments.confirm(january))
      expect ann.send(Server.statements.get(january)).paid == first
    }
  })
}

test "a month that comes to nothing doesn't wait for a payment" with scenarios {
  play(() => {
    (ann, wei) = two_offices(:manager)
    id = book(ann, "HAM-1")
    save_final(ann, id, Figures { collected: 100 })
    save_final(wei, id, Figures { collected: 100 })
    expect close_month(ann, february) == 0
    expect ann.send(Server.statements.get(february)).phase is :even
    for manager in [ann, wei] {
      expect manager.send(Server.payments.confirm(february)) fails e and e.kind is :forbidden
    }
  })
}

test "nor does its statement offer either manager one to confirm" with scenarios, test_tabs {
  play(() => {
    (ann, wei) = two_offices(:manager)
    id = book(ann, "HAM-1", in_november)
    make_ready(ann, wei, id, Figures { collected: 100 }, Figures { collected: 100 })
    _ = close_month(ann, november)
    for manager in [ann, wei] {
      tab = manager.open_tab("/statements/2026-11")
      expect tab.is_visible("Neither office owes anything") and tab.is_visible("Nothing to pay")
      expect not tab.is_visible("Confirm payment")
    }
  })
}

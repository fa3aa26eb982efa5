// What the four notices that ask for an answer have in common.
import test_tabs { css }
import server/scenarios
import ./main { play }
import ./shipments
import ./support/example { book_partner_quoted }
import ./support/samples { by_mode, in_november, one_charge, single }
import ./support/steps { book, edit_details, file_of, requote, save_figures }
import ./support/users { two_offices }

test "each acceptance asks first, and changes nothing if that's canceled"
    with scenarios, test_tabs {
  set_time_limit(2m)
  play(() => {
    (ann, wei) = two_offices(:manager)
    id = book(wei, "HAM-1", in_november)
    save_figures(ann, id, one_charge(400, 400, collected: 3_000))
    save_figures(wei, id, one_charge(2_000, 2_450))
    requote(wei, id, single(2_300))
    edit_details(wei, id, by_mode(:air))
    (file, history) = (file_of(ann, id), ann.send(Server.shipments.history(id)))

    tab = ann.open_tab("/shipments/{id}")
    questions: List<(Text, Text)> = [
      ("Accept the quote", "Accept Shanghai's quote of $2,000.00?"),
      ("Accept the requote", "Accept Shanghai's requote of $2,300.00?"),
      ("Accept the proposal", "Agree to change the details?"),
      ("Agree to share $450.00", "Share $450.00 of Shanghai's overrun?"),
    ]
    for (button, question) in questions {
      tab.click(button)
      expect tab.is_visible(question)
      tab.click("Cancel")
      expect tab.count(css("dialog")) == 0
      expect file_of(ann, id) == file and ann.send(Server.shipments.history(id)) == history
    }
  })
}

test "a reason of over 300 characters is refused, and what was typed stays"
    with scenarios, test_tabs {
  play(() => {
    (ann, wei) = two_offices(:manager)
    id = book_partner_quoted(ann, wei)
    (tab, field) = (ann.open_tab("/shipments/{id}"), "What's wrong with this quote?")
    tab.click("Decline the quote")
    tab.type(field, "a".repeat(301))
    tab.click("Send")
    expect tab.is_visible("Give a reason, in up to 300 characters.")
    expect tab.value(field) == "a".repeat(301)
    expect file_of(ann, id).theirs.open_quote is some(open) and open.refusal is none

    tab.type(field, "a".repeat(300))
    tab.click("Send")
    expect file_of(ann, id).theirs.open_quote?.refusal == "a".repeat(300)
    expect tab.count(css("dialog")) == 0
  })
}

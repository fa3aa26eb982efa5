// A quote that hasn't been accepted. The other office answers it here.
import calls
import locale
import ../../share/figures { total_of }
import ../../src/account { Me }
import ../../src/quotes { Quote }
import ../../src/shipments { OpenQuote, SharingLimit }
import ./answering { ReasonDialog, confirmed, reason_form }
import ./wording { deal_text, limit_text, money, quote_text, their_name }

pub view QuoteNotice(me: Me, quote: Quote, open: OpenQuote, limit: SharingLimit) {
  live author = me.partnership.name(quote.office)
  live other = me.partnership.name(quote.office.other())

  <section class="notice quote" aria-label="{@author}'s quote">
    <div>
      <h2>"{@author} quotes {money(me, total_of(quote.charges))}"</h2>
      <p class="reason">{quote_text(me, quote.charges)}</p>
      <p>
        "Given on {locale.date_time(open.given_at)}"
        if open.changed_at is some(at) { ", and last changed on {locale.date_time(at)}" }
        ". The shipment can't be settled until {@other} accepts it."
      </p>
      if open.refusal is some(reason) {
        <p class="reason">"{@other} declined: “{reason}”"</p>
        if quote.office == me.office { <p>"Lowering your quote asks for an answer again."</p> }
      }
    </div>
    if quote.office != me.office {
      <AnswerButtons me={me} quote={quote} limit={limit} is_waiting={open.refusal is none}/>
    } else if open.refusal is none {
      <span class="status warning">"Waiting for an answer"</span>
    }
  </section>
}

view AnswerButtons(me: Me, quote: Quote, limit: SharingLimit, is_waiting: Bool) {
  live decision = calls.deciding_on(quote)
  live amount = money(me, total_of(quote.charges))
  live declining = reason_form()

  fn accept() {
    (seen, most_shared) = await confirmed(
      (@decision.seen, limit.total),
      "Accept {their_name(me)}'s quote of {@amount}?",
      "It's for {deal_text(quote.deal)}. {limit_text(me, limit)}",
    ) else return
    await Server.quotes.accept(seen, most_shared)
  }

  <div class="row">
    if is_waiting {
      <button on.click={@declining.open()}>"Decline the quote"</button>
    }
    <button class.primary={is_waiting} on.click={await accept()}>"Accept the quote"</button>
  </div>
  <ReasonDialog
    asking={@declining}
    title="Decline the quote of {@amount}"
    question="What's wrong with this quote?"
    on.send={await Server.quotes.decline(@decision.seen, value)}
  />
}

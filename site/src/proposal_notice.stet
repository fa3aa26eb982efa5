// A change to the booking that's waiting. The other office answers it, or its author withdraws it.
import calls
import ../../src/account { Me }
import ../../src/proposals { ProposalFile }
import ../../src/quotes { Quote }
import ../../src/requotes
import ../../src/shipments { SideFile }
import ./answering { ReasonDialog, confirmed, reason_form }
import ./change_wording { aim_of, changed_values }
import ./requote_dialog { RequoteDialog }
import ./wording { money, our_name, their_name }

// `side` is the reader's own.
pub view ProposalNotice(me: Me, file: ProposalFile, is_ours: Bool, side: SideFile) {
  live decision = calls.deciding_on(file)
  live aim = aim_of(file.proposal.change)
  live values = changed_values(file.booking, file.proposal.change)
  live author = if is_ours { our_name(me) } else { their_name(me) }
  live may_price = side.has_quoted and file.proposal.change is :new_details(_)
  live declining = reason_form()
  var is_pricing = false

  fn accept() {
    seen = await confirmed(
      @decision.seen,
      "Agree to {@aim}?",
      if file.proposal.change is :cancellation {
        "It won't be on any statement. Either office can restore it."
      } else if file.price is some(price) {
        "{@values.join("; ")}. This gives up your new price of {money(me, price)}, so your quote stays as it is."
      } else {
        "{@values.join("; ")}. Your figures stay as they are, and so does your quote."
      },
    ) else return
    await Server.proposals.accept(seen)
  }

  <section class="notice proposal" aria-label="Proposal">
    <div>
      <h2>"{@author} proposes to {@aim}"</h2>
      for line in @values key line { <p class="reason">{line}</p> }
      if file.price is some(price) {
        <p>
          "{if is_ours { their_name(me) } else { "Your office" }} has answered yes, at a new price of {money(me, price)}."
        </p>
      } else {
        <p>
          "Nothing changes until {if is_ours { their_name(me) } else { "your office" }} accepts."
        </p>
      }
    </div>
    if is_ours {
      <button on.click={await Server.proposals.withdraw(@decision.seen)}>
        "Withdraw the proposal"
      </button>
    } else {
      <div class="row">
        <button on.click={@declining.open()}>"Decline the proposal"</button>
        if @may_price {
          <button on.click={@is_pricing = true}>"Name a new price"</button>
        }
        <button class.primary={file.price is none} on.click={await accept()}>
          "Accept the proposal"
        </button>
      </div>
    }
  </section>
  <ReasonDialog
    asking={@declining}
    title="Decline to {@aim}"
    question="Why should it stay as it is?"
    on.send={await Server.proposals.decline(@decision.seen, value)}
  />
  if @is_pricing {
    <Pricing me={me} file={file} quote={side.quote} on.close={@is_pricing = false}/>
  }
}

// The decisions are made here, since the form shows the change and the quote afresh when it opens.
view Pricing(me: Me, file: ProposalFile, quote: Quote, on.close) {
  live proposed = calls.deciding_on(file)
  live quoted = calls.deciding_on(quote)

  <RequoteDialog
    me={me}
    title="Your price for this change"
    changes={changed_values(file.booking, file.proposal.change)}
    charges={quote.charges}
    on.send={await Server.requotes.name_price(@quoted.seen, @proposed.seen, value.0, value.1)}
    on.close={on.close()}
  />
}

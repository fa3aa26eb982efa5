// A change to the booking that's waiting. The other office answers it, or its author withdraws it.
import calls
import widgets/dialog
import ../../src/account { Me }
import ../../src/proposals { ProposalFile }
import ./history_wording { aim_of, changed_values }
import ./reason_dialog { ReasonDialog }
import ./wording { our_name, their_name }

pub view ProposalNotice(me: Me, file: ProposalFile, is_ours: Bool) {
  live decision = calls.deciding_on(file)
  live aim = aim_of(file.proposal.change)
  live values = changed_values(file.booking, file.proposal.change)
  live author = if is_ours { our_name(me) } else { their_name(me) }
  var is_declining = false

  fn accept() {
    // The question's words don't follow the screen behind it, so what's sent mustn't either.
    asked_about = @decision.seen
    is_sure = await dialog.confirm(
      "Agree to {@aim}?",
      detail: if file.proposal.change is :cancellation {
        "It won't be on any statement. Either office can restore it."
      } else {
        "{@values.join("; ")}. Your figures stay as they are, and so does your quote."
      },
      accept: "Accept it",
    )
    if is_sure { await Server.proposals.accept(asked_about) }
  }

  <section class="notice proposal" aria-label="Proposal">
    <div>
      <h2>"{@author} proposes to {@aim}"</h2>
      for line in @values key line { <p class="reason">{line}</p> }
      <p>"Nothing changes until {if is_ours { their_name(me) } else { "your office" }} accepts."</p>
    </div>
    if is_ours {
      <button on.click={await Server.proposals.withdraw(@decision.seen)}>
        "Withdraw the proposal"
      </button>
    } else {
      <div class="row">
        <button on.click={@is_declining = true}>"Decline the proposal"</button>
        <button class="primary" on.click={await accept()}>"Accept the proposal"</button>
      </div>
    }
  </section>
  if @is_declining {
    <ReasonDialog
      title="Decline to {@aim}"
      question="Why should it stay as it is?"
      on.send={await Server.proposals.decline(@decision.seen, value)}
      on.close={@is_declining = false}
    />
  }
}

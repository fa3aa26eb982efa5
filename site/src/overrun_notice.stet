// Says who bears an office's overrun. Its author can ask to share it, and the other office answers.
import calls
import widgets/dialog
import ../../src/account { Me }
import ../../src/overruns { Overrun }
import ../../src/shipments { SideFile }
import ./reason_dialog { ReasonDialog }
import ./wording { money, their_name }

pub view OverrunNotice(me: Me, side: SideFile) {
  live author = me.partnership.name(side.office)
  live other = me.partnership.name(side.office.other())
  live unshared = side.overrun.unshared

  <section class="notice" class.shared={@unshared == 0} aria-label="{@author}'s overrun">
    <div>
      <h2>"{@author} is {money(me, side.figures.overrun())} over its quote"</h2>
      <p>
        if @unshared == 0 {
          "{@other} has agreed to share all of it."
        } else if side.agreed > 0 {
          "{@other} agreed to share {money(me, side.agreed)}. The other {money(me, @unshared)} stays with {@author}."
        } else {
          "That stays with {@author} unless {@other} agrees to share it."
        }
      </p>
      if side.request is :asked(reason) {
        <p class="reason">"{@author} asks to share it: “{reason}”"</p>
      }
      if side.request is :declined(reason) { <p class="reason">"{@other} declined: “{reason}”"</p> }
    </div>
    if @unshared > 0 {
      if side.office != me.office {
        <AnswerButtons me={me} overrun={side.overrun} is_asked={side.request is :asked(_)}/>
      } else if side.request is :asked(_) {
        <span class="status warning">"Waiting for an answer"</span>
      } else {
        <AskButton me={me} overrun={side.overrun}/>
      }
    }
  </section>
}

view AskButton(me: Me, overrun: Overrun) {
  live decision = calls.deciding_on(overrun)
  live label = "Ask {their_name(me)} to share {money(me, overrun.unshared)}"
  var is_asking = false

  <button on.click={@is_asking = true}>{@label}</button>
  if @is_asking {
    <ReasonDialog
      title={@label}
      question="Why did it cost more than you quoted?"
      on.send={await Server.overruns.ask(@decision.seen, value)}
      on.close={@is_asking = false}
    />
  }
}

// If the amount changes on the screen, `deciding_on` stops the next press, so that nobody agrees to
// a figure that appeared under their pointer.
view AnswerButtons(me: Me, overrun: Overrun, is_asked: Bool) {
  live decision = calls.deciding_on(overrun)
  live amount = money(me, overrun.unshared)
  var is_declining = false

  fn agree() {
    // The question's words don't follow the screen behind it, so what's sent mustn't either.
    asked_about = @decision.seen
    is_sure = await dialog.confirm(
      "Share {@amount} of {their_name(me)}'s overrun?",
      detail: "Your office will bear half of it, and you can't take this back. If the overrun grows, the extra stays with {their_name(me)}.",
      accept: "Share it",
    )
    if is_sure { await Server.overruns.agree(asked_about) }
  }

  <div class="row">
    if is_asked { <button on.click={@is_declining = true}>"Decline"</button> }
    <button class.primary={is_asked} on.click={await agree()}>"Agree to share {@amount}"</button>
  </div>
  if @is_declining {
    <ReasonDialog
      title="Decline to share {@amount}"
      question="Why should it stay with {their_name(me)}?"
      on.send={await Server.overruns.decline(@decision.seen, value)}
      on.close={@is_declining = false}
    />
  }
}

// Says who bears an office's overrun. Its author can ask to share it, and the other office answers.
import calls
import ../../src/account { Me }
import ../../src/overruns { Overrun }
import ../../src/shipments { SideFile }
import ./answering { ReasonDialog, confirmed, reason_form }
import ./wording { money, their_name }

pub view OverrunNotice(me: Me, side: SideFile) {
  live author = me.partnership.name(side.office)
  live other = me.partnership.name(side.office.other())
  live unshared = side.overrun.unshared

  <section class="notice" class.shared={@unshared == 0} aria-label="{@author}'s overrun">
    <div>
      <h2>"{@author} is {money(me, side.figures.overrun())} over its quote"</h2>
      <p>
        if @unshared == 0 {
          "{@other} has agreed to share all of it."
        } else if side.agreed > 0 {
          "{@other} agreed to share {money(me, side.agreed)}. The other {money(me, @unshared)} stays with {@author}."
        } else {
          "That stays with {@author} unless {@other} agrees to share it."
        }
      </p>
      if side.request is :asked(reason) {
        <p class="reason">"{@author} asks to share it: “{reason}”"</p>
      }
      if side.request is :declined(reason) { <p class="reason">"{@other} declined: “{reason}”"</p> }
    </div>
    if @unshared > 0 {
      if side.office != me.office {
        <AnswerButtons me={me} overrun={side.overrun} is_asked={side.request is :asked(_)}/>
      } else if side.request is :asked(_) {
        <span class="status warning">"Waiting for an answer"</span>
      } else {
        <AskButton me={me} overrun={side.overrun}/>
      }
    }
  </section>
}

view AskButton(me: Me, overrun: Overrun) {
  live decision = calls.deciding_on(overrun)
  live label = "Ask {their_name(me)} to share {money(me, overrun.unshared)}"
  live asking = reason_form()

  <button on.click={@asking.open()}>{@label}</button>
  <ReasonDialog
    asking={@asking}
    title={@label}
    question="Why did it cost more than you quoted?"
    on.send={await Server.overruns.ask(@decision.seen, value)}
  />
}

// If the amount changes on the screen, `deciding_on` stops the next press, so that nobody agrees to
// a figure that appeared under their pointer.
view AnswerButtons(me: Me, overrun: Overrun, is_asked: Bool) {
  live decision = calls.deciding_on(overrun)
  live amount = money(me, overrun.unshared)
  live declining = reason_form()

  fn agree() {
    seen = await confirmed(
      @decision.seen,
      "Share {@amount} of {their_name(me)}'s overrun?",
      "Your office will bear half of it, and you can't take this back. If the overrun grows, the extra stays with {their_name(me)}.",
      accept: "Share it",
    ) else return
    await Server.overruns.agree(seen)
  }

  <div class="row">
    if is_asked { <button on.click={@declining.open()}>"Decline"</button> }
    <button class.primary={is_asked} on.click={await agree()}>"Agree to share {@amount}"</button>
  </div>
  <ReasonDialog
    asking={@declining}
    title="Decline to share {@amount}"
    question="Why should it stay with {their_name(me)}?"
    on.send={await Server.overruns.decline(@decision.seen, value)}
  />
}

// The form in which an office enters what it quoted, paid and collected.
import editing { Draft }
import widgets/dialog
import ../../share/details { Deal, deal_changed }
import ../../share/figures { Figures }
import ../../src/account { Me }
import ../../src/shipments { SideFile }
import ../../src/sides
import ./charge_rows { ChargeAmount, ChargeHeadings, ChargeRow, ChargeRows }
import ./layout { Field }
import ./wording { deal_text, money, our_name, their_name }

pub view FiguresDialog(me: Me, id: Text, side: SideFile, on.close) {
  var draft = Draft.of(side.figures)

  // This doesn't follow the screen behind the form, where a change would go unnoticed. It only
  // moves on once a save has been refused for it.
  var deal = side.quote.deal
  var former_deal: Deal? = none

  fn show_new_deal() {
    file = await Server.shipments.get(id)
    @former_deal = @deal
    @deal = file.details.deal()
  }

  // A slip, or an Enter after the first charge, would otherwise fix the quote too low for good.
  fn is_sure_of_quote() -> Bool {
    typed = @draft.value() else return true  // Sending the form will point out what's wrong.
    sets_quote = if side.has_quoted {
      typed.quoted() < side.figures.quoted()
    } else {
      not typed.charges.is_empty()
    }

    if not sets_quote { return true }

    await dialog.confirm(
      "Is {money(me, typed.quoted())} your whole quote?",
      detail: "You can only raise it by a requote that {their_name(me)} accepts. Any cost above it stays with {our_name(me)}, unless {their_name(me)} agrees to share it.",
      accept: "Save this quote",
      decline: "Keep editing",
    )
  }

  <dialog.AlertDialog class="figures-dialog" aria-label="Your figures" on.close={on.close()}>
    <h2>"{our_name(me)}'s figures, in {me.partnership.currency.code}"</h2>
    <form
      edits={edit @draft}
      key={id}
      on.submit={
        if await is_sure_of_quote() {
          _ = await Server.sides.enter(id, @deal, form) catch error {
            if error.code == deal_changed { await show_new_deal() }
            fail error
          }

          on.close()
        }
      }
    >
      <p class="muted">
        if side.has_quoted {
          "Your quote of {money(me, side.figures.quoted())} can go down here, but only up by a requote. For a charge that you didn't expect, enter 0 as quoted."
        } else {
          "Enter every charge that you quoted, since you can't raise the total alone once it's saved. Leave Paid blank until the invoice comes."
        }
      </p>
      if side.requote is not none {
        <p class="muted">"Any edit of the charges, but for what was paid, ends your requote."</p>
      }
      <ChargeRows count={@draft.charges.size} on.add={@draft.charges.add().id.set(value)}>
        if @draft.charges.size > 0 { <ChargeHeadings first_amount="Quoted" second_amount="Paid"/> }
        for i, _charge in @draft.charges {
          <ChargeRow
            number={i + 1}
            name={edit @draft.charges[i].name}
            on.remove={_ = @draft.charges.remove(i)}
          >
            <ChargeAmount caption="Quoted">
              <input
                aria-label="Quoted {i + 1}"
                placeholder="Quoted"
                inputmode="decimal"
                value={edit @draft.charges[i].quoted}
                required
              />
            </ChargeAmount>
            <ChargeAmount caption="Paid">
              <input
                aria-label="Paid {i + 1}"
                placeholder="Not paid yet"
                inputmode="decimal"
                value={edit @draft.charges[i].paid}
              />
            </ChargeAmount>
          </ChargeRow>
        }
      </ChargeRows>
      <div class="pairs">
        <Field
          label="Collected from the customer"
          inputmode="decimal"
          value={edit @draft.collected}
          required
        />
      </div>
      if @draft.value() is some(typed) { <Preview me={me} typed={typed}/> }
      if @former_deal is some(was) {
        <p class="alert warning" role="alert">
          "This shipment is now {deal_text(@deal)}. It was {deal_text(was)}."
        </p>
      }
      <footer>
        <button type="button" on.click={on.close()}>"Cancel"</button>
        <button class="primary">"Save figures"</button>
      </footer>
    </form>
  </dialog.AlertDialog>
}

view Preview(me: Me, typed: Figures) {
  <dl class="sums preview">
    <div><dt>"Quoted"</dt><dd>{money(me, typed.quoted())}</dd></div>
    <div>
      <dt>
        if typed.is_all_paid() { "Paid" } else { "Expected cost" }
      </dt>
      <dd>{money(me, typed.cost())}</dd>
    </div>
    <div>
      <dt>"Overrun"</dt><dd class.negative={typed.overrun() > 0}>{money(me, typed.overrun())}</dd>
    </div>
  </dl>
}

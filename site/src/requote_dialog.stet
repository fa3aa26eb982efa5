// The form in which an office asks for a higher quote.
import editing { Draft }
import widgets/dialog
import ../../share/figures { NewQuote, QuotedCharge, total_of }
import ../../share/reason { Reason }
import ../../src/account { Me }
import ./charge_rows { ChargeAmount, ChargeHeadings, ChargeRow, ChargeRows }
import ./marks { Figure }
import ./wording { money, their_name }

// `charges` are those of the office's present quote, and `changes` are the details that a price is
// for.
pub view RequoteDialog(
  me: Me,
  title: Text,
  charges: List<QuotedCharge>,
  changes: List<Text> = [],
  on.send: (NewQuote, Reason),
  on.close,
) {
  // allow(unchecked-edit): A requote saves over nothing, and is refused if the quote has changed.
  var draft = Draft.of(NewQuote { charges })

  fn send(wanted: NewQuote, reason: Reason) {
    await on.send((wanted, reason))
    await on.close()
  }

  <dialog.AlertDialog class="figures-dialog" aria-label="Requote" on.close={on.close()}>
    <h2>"{title}, in {me.partnership.currency.code}"</h2>
    <form edits={edit @draft} key={1} on.submit={await send(form)}>
      if not changes.is_empty() { <p class="alert primary">{changes.join("; ")}</p> }
      <p class="muted">
        "The new total has to be higher. Nothing changes until {their_name(me)} accepts it. This replaces any requote of yours that's waiting."
      </p>
      <ChargeRows count={@draft.charges.size} on.add={@draft.charges.add().id.set(value)}>
        <ChargeHeadings first_amount="Old quote" second_amount="New quote"/>
        for i, charge in @draft.charges {
          // This is none for a charge that the requote adds.
          was = charges.first_where(quoted => charge.id.value() == quoted.id)
          <ChargeRow
            number={i + 1}
            name={edit @draft.charges[i].name}
            is_fixed={was is not none}
            on.remove={_ = @draft.charges.remove(i)}
          >
            <ChargeAmount caption="Old quote">
              <span class="old-quote"><Figure me={me} amount={was?.quoted}/></span>
            </ChargeAmount>
            <ChargeAmount caption="New quote">
              <input
                aria-label="New quote {i + 1}"
                inputmode="decimal"
                value={edit @draft.charges[i].quoted}
                required
              />
            </ChargeAmount>
          </ChargeRow>
        }
      </ChargeRows>
      <div>
        <label>
          "Why has the price gone up?" <textarea name="reason" rows="2" required></textarea>
        </label>
      </div>
      if @draft.value() is some(typed) {
        <dl class="sums preview">
          <div><dt>"Old quote"</dt><dd>{money(me, total_of(charges))}</dd></div>
          <div><dt>"New quote"</dt><dd>{money(me, total_of(typed.charges))}</dd></div>
        </dl>
      }
      <footer>
        <button type="button" on.click={on.close()}>"Cancel"</button>
        <button class="primary">"Send the requote"</button>
      </footer>
    </form>
  </dialog.AlertDialog>
}

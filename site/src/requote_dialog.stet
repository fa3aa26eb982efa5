// The form in which an office asks for a higher quote.
import editing { Draft }
import icons { Icon }
import widgets/dialog
import ../../share/figures { NewQuote, QuotedCharge, max_charges, total_of }
import ../../share/reason { Reason }
import ../../src/account { Me }
import ./marks { Figure }
import ./wording { money, their_name }

// `charges` are those of the office's present quote, and `changes` are the details that a price is
// for.
pub view RequoteDialog(
  me: Me,
  title: Text,
  charges: List<QuotedCharge>,
  changes: List<Text> = [],
  on.send: (NewQuote, Reason),
  on.close,
) {
  // allow(unchecked-edit): A requote saves over nothing, and is refused if the quote has changed.
  var draft = Draft.of(NewQuote { charges })

  fn add_charge() {
    @draft.charges.add().id.set(Random.below(1 << 50))
    Window.focus("charge-{@draft.charges.size}")
  }

  fn send(wanted: NewQuote, reason: Reason) {
    await on.send((wanted, reason))
    await on.close()
  }

  <dialog.AlertDialog class="figures-dialog" aria-label="Requote" on.close={on.close()}>
    <h2>"{title}, in {me.partnership.currency.code}"</h2>
    <form edits={edit @draft} key={1} on.submit={await send(form)}>
      if not changes.is_empty() { <p class="alert primary">{changes.join("; ")}</p> }
      <p class="muted">
        "The new total has to be higher. Nothing changes until {their_name(me)} accepts it. This replaces any requote of yours that's waiting."
      </p>
      <div class="charge-rows">
        <div class="charge-row charge-headings" aria-hidden="true">
          <span>"Charge"</span><span>"Old quote"</span><span>"New quote"</span>
        </div>
        for i, charge in @draft.charges {
          <ChargeFields
            me={me}
            number={i + 1}
            was={charges.first_where(was => charge.id.value() == was.id)}
            charge={edit @draft.charges[i]}
            on.remove={_ = @draft.charges.remove(i)}
          />
        }
        <button type="button" disabled={@draft.charges.size >= max_charges} on.click={add_charge()}>
          <Icon name={icons.plus}/>"Add a charge"
        </button>
      </div>
      <div>
        <label>
          "Why has the price gone up?" <textarea name="reason" rows="2" required></textarea>
        </label>
      </div>
      if @draft.value() is some(typed) {
        <dl class="sums preview">
          <div><dt>"Old quote"</dt><dd>{money(me, total_of(charges))}</dd></div>
          <div><dt>"New quote"</dt><dd>{money(me, total_of(typed.charges))}</dd></div>
        </dl>
      }
      <footer>
        <button type="button" on.click={on.close()}>"Cancel"</button>
        <button class="primary">"Send the requote"</button>
      </footer>
    </form>
  </dialog.AlertDialog>
}

// `was` is none for a charge that the requote adds. Only those can be named or removed.
view ChargeFields(
  me: Me,
  number: Int,
  was: QuotedCharge?,
  edit charge: Draft<QuotedCharge>,
  on.remove,
) {
  <div class="charge-row">
    <div>
      <input
        id="charge-{number}"
        aria-label="Charge {number}"
        placeholder="Such as trucking"
        value={edit @charge.name}
        readonly={was is not none}
        required
      />
    </div>
    <div>
      <span class="charge-caption" aria-hidden="true">"Old quote"</span>
      <span class="old-quote"><Figure me={me} amount={was?.quoted}/></span>
    </div>
    <div>
      <span class="charge-caption" aria-hidden="true">"New quote"</span>
      <input
        aria-label="New quote {number}"
        inputmode="decimal"
        value={edit @charge.quoted}
        required
      />
    </div>
    if was is none {
      <button
        type="button"
        class="ghost icon"
        aria-label="Remove charge {number}"
        on.click={on.remove()}
      >
        <Icon name={icons.x}/>
      </button>
    }
  </div>
}

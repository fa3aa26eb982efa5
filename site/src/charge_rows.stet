// The rows of charges, in the forms for an office's figures and for a requote.
import editing { Draft }
import icons { Icon }
import ../../share/figures { ChargeName, max_charges }

// `children` are the headings and the `count` rows. `on.add` is given the id for a new one.
pub view ChargeRows(count: Int, children: view(), on.add: Int) {
  fn add_charge() {
    // Edits are matched by a charge's id, so a new one mustn't repeat one that was removed, or that
    // a colleague is adding. Counting would, and 50 random bits all but never do. They also fit in
    // a JavaScript number.
    on.add(Random.below(1 << 50))
    Window.focus("charge-{count + 1}")
  }

  <div class="charge-rows">
    children()
    <button type="button" disabled={count >= max_charges} on.click={add_charge()}>
      <Icon name={icons.plus}/>"Add a charge"
    </button>
  </div>
}

pub view ChargeHeadings(first_amount: Str, second_amount: Str) {
  <div class="charge-row charge-headings" aria-hidden="true">
    <span>"Charge"</span><span>{first_amount}</span><span>{second_amount}</span>
  </div>
}

// `children` are its two amounts. A charge that `is_fixed` can't be renamed or removed.
pub view ChargeRow(
  number: Int,
  edit name: Draft<ChargeName>,
  is_fixed: Bool = false,
  children: view(),
  on.remove,
) {
  <div class="charge-row">
    <div>
      <input
        id="charge-{number}"
        aria-label="Charge {number}"
        placeholder="Such as trucking"
        value={edit @name}
        readonly={is_fixed}
        required
      />
    </div>
    children()
    if not is_fixed {
      <button
        type="button"
        class="ghost icon"
        aria-label="Remove charge {number}"
        on.click={on.remove()}
      >
        <Icon name={icons.x}/>
      </button>
    }
  </div>
}

// The caption only shows on a phone, where there are no headings.
pub view ChargeAmount(caption: Str, children: view()) {
  <div>
    <span class="charge-caption" aria-hidden="true">{caption}</span>
    children()
  </div>
}

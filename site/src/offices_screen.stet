// Where the admin names the two offices, and chooses their currency.
import editing { Draft }
import widgets/toasts
import ../../share/offices { Currency }
import ../../src/account
import ../../src/partnership
import ./layout { Field, Shell }

view OfficesScreen() at "/offices" in Shell {
  live me = await Server.account.me()
  var draft = Draft.of(@me.partnership)

  <title>"Offices"</title>
  <hgroup>
    <h1>"Offices"</h1>
    <p>"Short names read best, such as each office's city."</p>
  </hgroup>
  <form
    class="card settings"
    edits={edit @draft}
    key={1}
    on.submit={
      await Server.partnership.update(form)
      toasts.show("The offices are saved.", kind: :success)
    }
  >
    <Field label="The forwarder's office" value={edit @draft.forwarder} required/>
    <Field label="The partner office" value={edit @draft.partner} required/>
    <label>
      "Currency"
      <select aria-label="Currency" value={edit @draft.currency}>
        for currency in Currency.all {
          <option value={currency.name}>"{currency.title} ({currency.code})"</option>
        }
      </select>
      <small>"Both offices enter every figure in this. It's fixed once there's a shipment."</small>
    </label>
    <footer><button class="primary">"Save"</button></footer>
  </form>
}

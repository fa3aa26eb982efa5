// The sum that leads from what each office collected to what it's due, for a shipment or a month.
import ../../share/figures { Money }
import ../../share/split { Split }
import ../../src/account { Me }
import ./wording { money, our_name, their_name }

pub view Worksheet(me: Me, split: Split) {
  live ours = split.share(me.office)
  live theirs = split.share(me.office.other())
  live half = if split.profit() < 0 {
    "Half of the shared loss"
  } else {
    "Half of the shared profit"
  }

  <div class="worksheet-frame" role="region" aria-label="Worksheet" tabindex="0">
    <table class="worksheet">
      <thead>
        <tr>
          <th scope="col"><span class="sr-only">"Step"</span></th>
          <th scope="col" class="number">{our_name(me)}</th>
          <th scope="col" class="number">{their_name(me)}</th>
          <th scope="col" class="number wide-only">"Together"</th>
        </tr>
      </thead>
      <tbody>
        <Row
          me={me}
          label="Collected from customers"
          ours={@ours.collected}
          theirs={@theirs.collected}
        />
        <Row me={me} label="Costs" ours={-@ours.cost} theirs={-@theirs.cost}/>
        <Row
          me={me}
          label="Has in hand"
          ours={@ours.in_hand()}
          theirs={@theirs.in_hand()}
          class="subtotal"
        />
        <Row me={me} label={@half} ours={@ours.half} theirs={@theirs.half}/>
        <Row me={me} label="Own overruns" ours={-@ours.own_overrun} theirs={-@theirs.own_overrun}/>
        <Row
          me={me}
          label="Should end up with"
          ours={@ours.earned()}
          theirs={@theirs.earned()}
          class="subtotal"
        />
        <Row me={me} label="Is due" ours={@ours.due()} theirs={@theirs.due()} class="total"/>
      </tbody>
    </table>
  </div>
}

view Row(me: Me, label: Str, ours: Money, theirs: Money, ...tr) {
  <tr ...>
    <th scope="row">{label}</th>
    <td class="number ours">{money(me, ours)}</td>
    <td class="number theirs">{money(me, theirs)}</td>
    <td class="number together wide-only">{money(me, ours + theirs)}</td>
  </tr>
}

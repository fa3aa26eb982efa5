// The small pieces that several screens draw.
import icons { Icon }
import ../../share/details { Mode }
import ../../share/figures { Money }
import ../../src/account { Me }
import ../../src/shipment_list { Status }
import ./wording { money, their_name }

pub view Figure(me: Me, amount: Money?) {
  if amount is some(known) {
    <span class="figure" class.negative={known < 0}>{money(me, known)}</span>
  } else {
    <span class="muted">"—"</span>
  }
}

pub view ModeIcon(mode: Mode) {
  <span class="mode" role="img" aria-label={mode.title}>
    match mode {
      :sea => <Icon name={icons.ship}/>
      :air => <Icon name={icons.plane}/>
      :rail => <Icon name={icons.train_front}/>
      :road => <Icon name={icons.truck}/>
    }
  </span>
}

pub fn status_label(me: Me, status: Status) -> Text {
  match status {
    :needs_answer => "Needs your answer"
    :needs_figures => "Needs your figures"
    :waiting => "Waiting for {their_name(me)}"
    :ready => "Ready to settle"
    :settled => "Settled"
    :canceled => "Canceled"
  }
}

pub view StatusBadge(me: Me, status: Status) {
  <span
    class="badge"
    class.danger={status is :needs_answer}
    class.warning={status is :needs_figures}
    class.primary={status is :ready}
    class.success={status is :settled}
  >
    {status_label(me, status)}
  </span>
}

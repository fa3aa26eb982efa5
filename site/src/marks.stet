// The small pieces that several screens draw.
import icons { Icon }
import ../../share/details { Mode }
import ../../share/figures { Money }
import ../../src/account { Me }
import ../../src/shipment_list { Question, ShipmentRow, Status }
import ../../src/statements { Phase }
import ./wording { money, their_name }

pub view Figure(me: Me, amount: Money?) {
  if amount is some(known) {
    <span class="figure">{money(me, known)}</span>
  } else {
    <span class="muted">"—"</span>
  }
}

// A loss is red. Owing the other office isn't, since that's no bad news.
pub view Profit(me: Me, amount: Money?) {
  <span class.negative={(amount else 0) < 0}><Figure me={me} amount={amount}/></span>
}

pub view ModeIcon(mode: Mode) {
  <span class="mode" role="img" aria-label={mode.title}>
    match mode {
      :sea => <Icon name={icons.ship}/>
      :air => <Icon name={icons.plane}/>
      :rail => <Icon name={icons.train_front}/>
      :road => <Icon name={icons.truck}/>
    }
  </span>
}

pub fn status_label(me: Me, status: Status) -> Text {
  match status {
    :needs_answer => "Needs your answer"
    :quote_declined => "Your quote was declined"
    :needs_figures => "Needs your figures"
    :asked => "You asked to share"
    :proposed => "You proposed a change"
    :requoted => "You requoted"
    :quoted => "You gave a quote"
    :waiting => "Waiting for {their_name(me)}"
    :ready => "Ready to settle"
    :settled => "Settled"
    :canceled => "Canceled"
  }
}

pub view StatusBadge(me: Me, status: Status) {
  <span
    class="badge"
    class.danger={status is :needs_answer | :quote_declined}
    class.warning={status is :needs_figures}
    class.primary={status is :ready}
    class.success={status is :settled}
  >
    {status_label(me, status)}
  </span>
}

table question_label(question: Question) -> Str {
  :request  => "Answer their request to share"
  :proposal => "Answer their proposal"
  :requote  => "Answer their requote"
  :quote    => "Answer their quote"
}

pub view PhaseBadge(phase: Phase) {
  match phase {
    :running => <span class="badge">"Open"</span>
    :ended => <span class="badge warning">"Not closed yet"</span>
    :unpaid => <span class="badge primary">"Awaiting payment"</span>
    :paid => <span class="badge success">"Paid"</span>
    :even => <span class="badge success">"Nothing to pay"</span>
  }
}

pub view ShipmentLinks(me: Me, rows: [ShipmentRow]) {
  <ul class="list">
    for row in rows { <ShipmentLink me={me} row={row}/> }
  </ul>
}

pub view ShipmentLink(me: Me, row: ShipmentRow, remark: Text? = none) {
  <li>
    <div>
      <a href="/shipments/{row.id}">{row.reference}</a>
      <small>"{row.customer} · {row.route}"</small>
      if remark is some(text) { <small class="remark">{text}</small> }
    </div>
    if row.to_answer.is_empty() {
      <StatusBadge me={me} status={row.status}/>
    } else {
      <span class="questions">
        for question in row.to_answer key question {
          <span class="badge danger">{question_label(question)}</span>
        }
      </span>
    }
  </li>
}

// A shipment's history, which both offices read, and the notes that only the reader's office does.
import icons { Icon }
import widgets/relative_time { RelativeTime }
import widgets/tabs
import ../../share/offices { Office }
import ../../src/account { Me }
import ../../src/remarks { OfficeNote }
import ../../src/shipments { HistoryEntry }
import ./history_wording { detail_lines, summary_of }
import ./wording { our_name, their_name }

type Tab = history | notes

pub view Activity(me: Me, id: Text, history: List<HistoryEntry>, notes: List<OfficeNote>) {
  var selected = Tab.history

  <section class="stack activity">
    <tabs.Tabs
      id="activity"
      aria-label="Activity"
      items={Tab.all}
      selected={@selected}
      on.select={@selected = value}
    >
      view label(tab) {
        if tab is :history {
          "History"
        } else {
          <Icon name={icons.lock}/>"Our notes ({notes.size})"
        }
      }
    </tabs.Tabs>
    <tabs.Panel id="activity">
      // Both stay drawn, so that each keeps what has been typed in it.
      <div class="stack" hidden={@selected is not :history}>
        <History me={me} id={id} entries={history}/>
      </div>
      <div class="stack" hidden={@selected is not :notes}>
        <Notes me={me} id={id} notes={notes}/>
      </div>
    </tabs.Panel>
  </section>
}

view History(me: Me, id: Text, entries: List<HistoryEntry>) {
  <form
    class="row"
    on.submit={
      await Server.remarks.comment(id, form)
      form.reset()
    }
  >
    <div>
      <input
        name="text"
        aria-label="Your comment"
        placeholder="Write to {their_name(me)}"
        required
      />
    </div>
    <button>"Comment"</button>
  </form>
  <ol class="timeline">
    for i, entry in entries key entries.size - i {
      <Entry
        office={entry.office}
        author={entry.author}
        at={entry.at}
        summary={summary_of(me, entry.deed)}
        detail={detail_lines(me, entry.deed).join("\n")}
      />
    }
  </ol>
}

view Notes(me: Me, id: Text, notes: List<OfficeNote>) {
  <form
    class="row"
    on.submit={
      await Server.remarks.add_note(id, form)
      form.reset()
    }
  >
    <div>
      <input
        name="note"
        aria-label="Your note"
        placeholder="Write a note for {our_name(me)} only"
        required
      />
    </div>
    <button>"Add note"</button>
  </form>
  if notes.is_empty() {
    <p class="empty">"{their_name(me)} can't see the notes that you keep here."</p>
  }
  <ol class="timeline">
    for i, note in notes key notes.size - i {
      <Entry
        office={me.office}
        author={note.author}
        at={note.at}
        summary="noted"
        detail={note.text}
      />
    }
  </ol>
}

view Entry(office: Office, author: Text, at: Moment, summary: Text, detail: Text) {
  <li class="office-{office.name}">
    <span><strong>{author}</strong>" {summary}"</span>
    <RelativeTime at={at} is_past={true}/>
    if not detail.is_empty() { <p>{detail}</p> }
  </li>
}

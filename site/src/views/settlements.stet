// A flight's settlements, with the latest first.
import browser
import icons { Icon }
import ../rules/mail_merge
import ../rules/settlement { Settlement }
import ../rules/times
import ../state
import ./words

pub view Settlements(flight_id: Str) {
  if state.desk.settlements.any(it => it.flight_id == flight_id) {
    <section class="card stack" aria-label="Settlements">
      <h2>"Settlements"</h2>
      <ul class="list settlements">
        for i, record in reverse state.desk.settlements key i {
          if record.flight_id == flight_id { <Record number={i + 1} record={record}/> }
        }
      </ul>
    </section>
  }
}

view Record(number: Int, record: Settlement) {
  name = settlement.name(number)

  <li>
    <div>
      <b>"{name}, ${record.totals.amount} in all"</b>
      <small>
        " {times.day(record.at)}, {times.clock(record.at)} UTC · {words.counts(record.totals)}"
      </small>
    </div>
    <button
      aria-label="Download replies of {name}"
      on.click={Files.download(File([mail_merge.to_csv(number, record)], "replies-{name}.csv"))}
    >
      <Icon name={icons.download}/>"Download replies"
    </button>
  </li>
}

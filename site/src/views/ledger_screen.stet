// What has been paid, credited and declined.
import browser
import icons { Icon }
import extra/data_table { DataTable, column }
import ../rules/ledger { Line }
import ../rules/policy { Usd }
import ../state
import ./shell { Shell }

view LedgerScreen() at "/ledger" in Shell {
  live lines = ledger.lines(state.desk)

  <title>"Ledger · Lost Minutes"</title>
  <main class="flow">
    <header>
      <hgroup>
        <h1>"Ledger"</h1>
        <p>"Every decision, with the lost time that was known when it was made."</p>
      </hgroup>
      <button
        disabled={@lines.is_empty()}
        on.click={Files.download(File([ledger.to_csv(@lines)], "ledger.csv"))}
      >
        <Icon name={icons.download}/>"Download all as CSV"
      </button>
    </header>
    <dl class="stats">
      <div><dt>"Decisions"</dt><dd>"{@lines.size}"</dd></div>
      <div><dt>"Refunded"</dt><dd>"${@lines.sum(line => line.refunded)}"</dd></div>
      <div><dt>"Credited"</dt><dd>"${@lines.sum(line => line.credited)}"</dd></div>
      <div>
        <dt>"Due in the queue"</dt><dd>"${state.open_cases.sum(entry => entry.assessment.due)}"</dd>
      </div>
    </dl>
    <Decisions lines={@lines}/>
  </main>
}

view Decisions(lines: List<Line>) {
  live columns = [
    column("passenger", "Passenger", also_shows: ["receipt"]),
    column("decided", "Decided (UTC)"),
    column("flight", "Flight", filter: true),
    column("outcome", "Outcome", filter: true, cell_class: "wrap", also_shows: ["reason"]),
    column("minutes_lost", "Minutes lost"),
    column("price", "Price"),
    column("refunded", "Refunded"),
    column("credited", "Credited"),
    column("settlement", "Settlement"),
  ]

  live table = data_table.table(lines, line => line.id, @columns)

  <DataTable table={@table} label="Decisions" empty="Nothing has been decided yet.">
    view cell(line, field) {
      match field {
        "passenger" => <div>
          <a href="/claims/{line.receipt}">{line.passenger}</a><small>" {line.receipt}"</small>
        </div>
        "outcome" => <div>{line.outcome}<small>" {line.reason}"</small></div>
        "price" => "${line.price}"
        "refunded" => "{amount_or_dash(line.refunded)}"
        "credited" => "{amount_or_dash(line.credited)}"
        "settlement" if line.settlement.is_empty() => "–"
        else => "{@table.cell_text(line, field)}"
      }
    }
  </DataTable>
}

fn amount_or_dash(amount: Usd) -> Text {
  if amount > 0 { "${amount}" } else { "–" }
}

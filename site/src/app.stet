// A refund queue for inflight internet. The rules are in rules/, the CSV files are read in files/,
// state.stet keeps the desk, and views/ draws it.
import calls { CallError }
import ./views/files_screen
import ./views/flight_screen
import ./views/flights_screen
import ./views/ledger_screen
import ./views/queue_screen
import ./views/shell { NotFound, Shell }

view OtherAddress(_error: CallError) at else in Shell {
  <title>"Lost Minutes"</title>
  <main class="flow"><NotFound what="page"/></main>
}

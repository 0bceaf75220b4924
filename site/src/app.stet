// A refund queue for inflight internet. The rules are in rules/, the CSV files are read in files/,
// state.stet keeps the desk, and views/ draws it.
import calls { CallError }
import widgets/dialog
import widgets/toasts
import ./files/rows
import ./rules/desk { Desk }
import ./state
import ./views/files_screen
import ./views/flight_screen
import ./views/flights_screen
import ./views/ledger_screen
import ./views/queue_screen
import ./views/settle_screen
import ./views/shell { NotFound, Shell }

// Nothing is wiped or withdrawn until the agent has said yes.
claim before state.start_over(_) { dialog.confirm returned true }
claim before state.withdraw_outage(_, _) { dialog.confirm returned true }

// No notice of success comes before its change has gone through.
claim before toasts.show(_, kind, _) {
  if kind == :success { state.change returned _ }
}

// A purchase gets onto the desk only by way of the function that checks its row's date.
claim never uses Desk.add_purchase except [rows.add_purchase]

view OtherAddress(_error: CallError) at else in Shell {
  <title>"Lost Minutes"</title>
  <main class="flow"><NotFound what="page"/></main>
}

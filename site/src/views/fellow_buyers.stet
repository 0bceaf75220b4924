// The other buyers who lost the same service, and the way to queue those who never said so.
import icons { Icon }
import widgets/toasts
import ../rules/case { Case }
import ../rules/flight { Flight }
import ../state
import ./buyer_lane { BuyerLane, BuyersHeading }
import ./status_badge { StatusBadge }
import ./timeline { Timeline }

pub view FellowBuyers(flight: Flight, case: Case) {
  live others = flight.fellow_buyers(case)

  if not @others.is_empty() {
    <section class="card stack" aria-label="Other buyers" tabindex="-1">
      <div class="row">
        <h2>"{@others.size.with_noun("other buyer", "other buyers")} lost the same service"</h2>
        <QueueButton class="end" receipts={flight.overlooked(@others)}/>
      </div>
      <Timeline airborne={flight.airborne} has_figures={true}>
        <BuyersHeading/>
        for other in @others key other.purchase.receipt {
          <BuyerLane flight={flight} case={other}><StatusBadge case={other}/></BuyerLane>
        }
      </Timeline>
    </section>
  }
}

pub view QueueButton(receipts: [Text], ...button) {
  live buyers = receipts.size.with_noun("buyer", "buyers")

  fn queue_them() {
    if state.enqueue(receipts) { toasts.show("Queued {@buyers}.", kind: :success) }
  }

  if not receipts.is_empty() {
    <button on.click={queue_them()} ...>
      <Icon name={icons.user_plus}/>"Queue {@buyers} who never complained"
    </button>
  }
}

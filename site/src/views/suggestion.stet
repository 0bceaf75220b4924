// The suggested refund, how it was worked out, and where the price has gone so far.
import ../rules/case { Case, Purchase }
import ../rules/flight { Assessment }
import ../rules/policy { Usd }

data Share { key label: Text, style: Literal, amount: Usd }

pub view Suggestion(case: Case, assessment: Assessment) {
  minutes = assessment.minutes

  <section class="card stack" aria-label="Suggestion">
    <h2>"Suggested refund"</h2>
    <div>
      <p class="suggested">"${assessment.suggested}"</p>
      <p class="working muted">{working(case.purchase, minutes.lost)}</p>
    </div>
    if case.may_deserve_whole_price(assessment) {
      <p class="alert warning">
        "Not one minute was usable. Consider giving back the whole price."
      </p>
    }
    <PriceBar shares={shares(case, assessment.due)}/>
  </section>
}

fn working(purchase: Purchase, lost: Int) -> Text {
  (title, rated) = (purchase.plan.title.lower_ascii(), purchase.plan.rated_minutes)
  if lost == 0 { return "The records show no lost minutes in this session." }
  if lost >= rated {
    return "A {title} is refunded in full once {rated} minutes are lost."
  }

  "{lost}/{rated} of ${purchase.price}. A {title} is refunded in full once {rated} minutes are lost."
}

fn shares(case: Case, due: Usd) -> List<Share> {
  decisions = case.decisions()
  all = [
    Share {
      label: "Refunded",
      style: "refunded",
      amount: decisions.sum(it => it.outcome.refunded()),
    },
    Share {
      label: "Credited",
      style: "credited",
      amount: decisions.sum(it => it.outcome.credited()),
    },
    Share {
      label: "Charged back",
      style: "charged-back",
      amount: if case.is_charged_back() { case.purchase.price } else { 0 },
    },
    Share { label: "Suggested, not given", style: "unpaid", amount: due },
    Share { label: "Rest of the price", style: "rest", amount: case.remaining() - due },
  ]

  all.filter(share => share.amount > 0)
}

view PriceBar(shares: [Share]) {
  <div class="price-bar" aria-hidden="true">
    for share in shares {
      <span class={share.style} style.flex-grow="{share.amount.units}"></span>
    }
  </div>
  <ul class="shares">
    for share in shares {
      <li>
        <span class="dot {share.style}"></span>
        "{share.label} "
        <b class="number">"${share.amount}"</b>
      </li>
    }
  </ul>
}

import ../rules/case { Case }
import ../rules/flight { Flight }
import ./timeline { Lane, Session, Style, Swatch }

// One buyer's session, with their lost time and suggestion. `children` is their badge.
pub view BuyerLane(flight: Flight, case: Case, children: view()) {
  live assessment = flight.assess(case)

  purchase = case.purchase

  <Lane class="buyer" data-receipt={purchase.receipt}>
    view label() {
      <a href="/claims/{purchase.receipt}">{purchase.passenger}</a>
    }
    view aside() {
      <div class="figures">
        <span class="lost-time muted">"{@assessment.minutes.lost} min lost"</span>
        <b>"${@assessment.suggested}"</b>
        children()
      </div>
    }
    <Session flight={flight} session={purchase.session} is_in_list={true}/>
  </Lane>
}

// The line above a list of buyers, which says what their colors and figures mean.
pub view BuyersHeading() {
  <Lane class="heading">
    view label() { <strong>"Paid sessions"</strong> }
    view aside() {
      <div class="figures muted"><span></span><span>"Suggested"</span></div>
    }
    <div class="row muted">
      for style in [Style.usable, Style.advertised, Style.lost] {
        <span><Swatch style={style}/>{style.label}</span>
      }
    </div>
  </Lane>
}

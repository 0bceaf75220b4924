// One passenger's session laid over their flight, and the minutes that it comes to.
import ../rules/case { Case }
import ../rules/flight { Flight }
import ../rules/leads
import ../rules/service { Tally }
import ../rules/times
import ./lead_notice { LeadNotice }
import ./timeline { Lane, ReportsLane, ServiceLanes, Session, Style, Swatch, Timeline }

pub view CaseMinutes(flight: Flight, case: Case, minutes: Tally) {
  session = case.purchase.session

  <section class="card stack" aria-label="Timeline">
    <Timeline airborne={flight.airborne} class="one-session">
      <ServiceLanes flight={flight}/>
      <ReportsLane airborne={flight.airborne} marks={timeline.report_marks(case)}/>
      <Lane>
        view label() { <strong>"Paid session"</strong> }
        <Session flight={flight} session={session}/>
      </Lane>
    </Timeline>
    <dl class="minutes">
      <div><dt>"Bought, {times.range(session)}"</dt><dd>"{session.length()} min"</dd></div>
      <Figure style={:usable} minutes={minutes.usable}/>
      <Figure style={:advertised} minutes={minutes.advertised}/>
      <Figure style={:lost} minutes={minutes.lost}/>
    </dl>
    if leads.for_case(flight, case) is some(lead) {
      (from, to) = (times.clock(lead.span.from), times.clock(lead.span.to))
      <LeadNotice lead={lead}>
        <a class="button" href="/flights/{flight.id}?from={from}&to={to}">"Review outage"</a>
      </LeadNotice>
    }
  </section>
}

view Figure(style: Style, minutes: Int) {
  <div><dt><Swatch style={style}/>{style.label}</dt><dd>"{minutes} min"</dd></div>
}

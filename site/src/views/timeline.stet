// A flight from takeoff to landing, with a lane for each thing that's laid over it.
import ../rules/case { Case }
import ../rules/flight { Flight }
import ../rules/layout
import ../rules/service { Source, State }
import ../rules/span { Span }
import ../rules/times

// A mark's `style` is its class.
pub table Style | label: Str {
  logged        | "Logged outage"
  confirmed     | "Confirmed outage"
  advertised    | "Advertised gap"
  reported      | "Reported down"
  usable        | "Usable"
  lost          | "Lost"
}

pub data Mark { span: Span, style: Style, caption: Text }

table style_of(state: State) -> Style {
  :usable     => :usable
  :lost       => :lost
  :advertised => :advertised
}

// With `has_figures`, there's room at the end of each lane for its `aside`. A `band` is shaded
// across every lane.
pub view Timeline(
  airborne: Span,
  has_figures: Bool = false,
  band: Span? = none,
  children: view(),
  ...div,
) {
  <div
    class="timeline"
    class.has-figures={has_figures}
    class.has-band={band is not none}
    style.--band-from="{layout.percent(airborne, (band else airborne).from)}%"
    style.--band-to="{layout.percent(airborne, (band else airborne).to)}%"
    ...
  >
    <Lane>
      view label() { <small class="muted">"{times.range(airborne)} UTC"</small> }
      <div class="axis" aria-hidden="true">
        for minute in layout.ticks(airborne) {
          <span style.left="{layout.percent(airborne, minute)}%">{times.clock(minute)}</span>
        }
      </div>
    </Lane>
    children()
  </div>
}

pub view Lane(label: view(), aside: view(), children: view(), ...div) {
  <div class="lane" ...>
    <div class="lane-label">label()</div>
    <div class="track">children()</div>
    <div class="lane-aside">aside()</div>
  </div>
}

// What's on record about the flight.
pub view ServiceLanes(flight: Flight) {
  logged = outage_marks(flight, :logged)
  confirmed = outage_marks(flight, :confirmed)
  gaps =
    flight.service.gaps.map(gap => Mark { span: gap.span, style: :advertised, caption: gap.area })

  <MarkLane title="Advertised gaps" airborne={flight.airborne} marks={gaps}/>
  <MarkLane title="Outage log" airborne={flight.airborne} marks={logged}/>
  if not confirmed.is_empty() {
    <MarkLane title="Confirmed outages" airborne={flight.airborne} marks={confirmed}/>
  }
}

fn outage_marks(flight: Flight, source: Source) -> List<Mark> {
  style: Style = if source == :logged { :logged } else { :confirmed }
  outages = flight.service.outages.filter(outage => outage.source == source)
  outages.map(outage => Mark { span: outage.span, style, caption: outage.cause })
}

// When passengers say that the internet was down.
pub view ReportsLane(airborne: Span, marks: [Mark]) {
  if not marks.is_empty() {
    <MarkLane title="Reported down" airborne={airborne} marks={marks}/>
  }
}

pub fn report_marks(case: Case) -> List<Mark> {
  case.reports().map(span => Mark { span, style: :reported, caption: case.purchase.passenger })
}

view MarkLane(title: Str, airborne: Span, marks: [Mark]) {
  <Lane>
    view label() { {title} }
    for i, row in layout.stack(marks, mark => mark.span) key i {
      <div class="bars">
        for j, mark in row key j { <Bar airborne={airborne} mark={mark}/> }
      </div>
    }
    if marks.is_empty() { <div class="bars"><small class="muted">"None"</small></div> }
  </Lane>
}

// The time that one passenger bought, cut into what could and couldn't be used. In a list, the
// keyboard skips its bars, since each row's link leads to a screen that has them.
pub view Session(flight: Flight, session: Span, is_in_list: Bool = false) {
  <div class="bars session">
    for i, stretch in flight.service.stretches(session) key i {
      mark = Mark {
        span: stretch.span,
        style: style_of(stretch.state),
        caption: "{stretch.span.length()} min",
      }
      <Bar airborne={flight.airborne} mark={mark} takes_focus={not is_in_list}/>
    }
  </div>
}

view Bar(airborne: Span, mark: Mark, takes_focus: Bool = true) {
  shown = mark.span.overlap(airborne) else return
  summary = "{mark.style.label} {times.range(mark.span)} ({mark.caption})"
  left = layout.percent(airborne, shown.from)

  <div
    class="bar {mark.style.name}"
    role="img"
    aria-label={summary}
    data-tip={summary}
    tabindex={if takes_focus { 0 }}
    style.left="{left}%"
    style.width="{layout.percent(airborne, shown.to) - left}%"
  >
    <span>{mark.caption}</span>
  </div>
}

// A legend's sample of a style.
pub view Swatch(style: Style) { <span class="swatch {style.name}"></span> }

// The form and the slider with which an agent marks an outage that the log missed.
import widgets/range_slider { Range, Slider }
import ../rules/outage_preview { OutagePreview, Problem, Trial }
import ../rules/span { Span }
import ../rules/times
import ./timeline { Lane }

// The outage as it's been typed so far.
pub data Sketch { from: Text, to: Text, evidence: Text = "" }

pub fn sketch_of(span: Span) -> Sketch {
  Sketch { from: times.clock(span.from), to: times.clock(span.to) }
}

pub view OutageForm(edit sketch: Sketch, airborne: Span, trial: Trial, on.confirm, on.cancel) {
  <form class="card stack" aria-label="Missing outage" on.submit={on.confirm()}>
    <div class="row fields">
      <label>"From (UTC)" <input autofocus value={edit @sketch.from}/></label>
      <label>"To (UTC)" <input value={edit @sketch.to}/></label>
      <label class="evidence">
        "Evidence" <input placeholder="Passenger reports" value={edit @sketch.evidence}/>
      </label>
      <button class="primary" disabled={trial is :refused(_)}>"Confirm outage"</button>
      <button type="button" on.click={on.cancel()}>"Cancel"</button>
    </div>
    <p class="impact" class.danger={trial is :refused(_)} role="status">
      match trial {
        :ready(preview) => "{impact(preview)}"
        :refused(problem) => "{explain(problem, airborne)}"
      }
    </p>
  </form>
}

fn impact(preview: OutagePreview) -> Text {
  "This reopens {preview.reopened.with_noun("claim", "claims")}, "
    + "queues {preview.queued.with_noun("buyer", "buyers")} who never complained, "
    + "and adds ${preview.added} to the suggested refunds."
}

fn explain(problem: Problem, airborne: Span) -> Text {
  match problem {
    :unreadable => "Write both times as on a 24-hour clock, such as 02:45."
    :outside_flight => "Both times have to be during the flight, {times.range(airborne)}."
    :backwards => "The outage has to end after it starts."
    :nothing_new => "Every minute of that is already an outage or an advertised gap."
  }
}

// The typed times are what counts. The thumbs follow them, and write to them when they're moved.
pub view SliderLane(edit sketch: Sketch, airborne: Span) {
  var thumbs = thumbs_for(@sketch, airborne) else Range { low: 0, high: 0 }

  task follow_typing {
    restart on @sketch

    if thumbs_for(@sketch, airborne) is some(typed) { @thumbs = typed }
  }

  fn follow_thumbs() {
    @sketch.from = times.clock(airborne.from + @thumbs.low)
    @sketch.to = times.clock(airborne.from + @thumbs.high)
  }

  <Lane>
    view label() { <strong class="found">"Drag to adjust"</strong> }
    <Slider
      class="thumbs"
      aria-label="Minutes after takeoff"
      low_label="Start"
      high_label="End"
      max={airborne.length()}
      value={edit @thumbs}
      on.input={follow_thumbs()}
    />
  </Lane>
}

fn thumbs_for(sketch: Sketch, airborne: Span) -> Range? {
  low = (try times.read_clock(sketch.from, airborne.from)) - airborne.from
  high = (try times.read_clock(sketch.to, airborne.from)) - airborne.from
  if low <= high <= airborne.length() { Range { low, high } } else { none }
}

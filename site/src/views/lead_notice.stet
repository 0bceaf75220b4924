import icons { Icon }
import locale
import ../rules/leads { Lead }
import ../rules/times

// More names than this would swamp the sentence.
const max_names = 4

// Says who reports an outage that isn't on record. `children` is the way to review it.
pub view LeadNotice(lead: Lead, children: view()) {
  <div class="lead">
    <Icon name={icons.radar}/>
    <p><b>"The log has nothing for {times.range(lead.span)}. "</b>{testimony(lead.witnesses)}</p>
    children()
  </div>
}

fn testimony(names: [Text]) -> Text {
  if names.size == 1 { return "Only {names[0]} says that it was down." }
  who = if names.size > max_names { "{names.size} passengers" } else { locale.list(names) }
  "{who} say that it was down."
}

// What becomes of a case when a confirmed outage is withdrawn.
part of case

// Takes the outages that are no longer `on_record` out of the present wait. A case that has no
// other reason to wait then leaves the queue. `lost` is the minutes that it has lost without them.
pub fn Case.forget_withdrawn(edit self, on_record: [Outage], lost: Size) {
  claim has_same_record(old self, self) and loses_only_withdrawn(old self, self, on_record)
  claim is_open(self) == must_stay(old self, on_record, lost)
  claim if @history.last() is some(:decided(latest)) { self == old self or latest.lost >= lost }

  start = @wait_start()
  var reasons = @history[start..].filter(event => still_stands(event, on_record))
  proof acts_still_stand(@history[start..], on_record)
  if start == 0 {
    // The log alone doesn't queue a buyer who never complained.
    if reasons.all(is_from_log) { reasons.clear() }
  } else if reasons.is_empty() and @history[start - 1] is :decided(latest) and latest.lost < lost {
    // The log has the same minutes by now, so the case still needs its second look.
    return
  }

  prove reasons.filter(is_act) == @history[start..].filter(is_act)
  prove @history == @history[..start] + @history[start..]
  proof filter_join(@history[..start], @history[start..], is_act)
  proof filter_join(@history[..start], reasons, is_act)
  proof only_acts_give(@history)
  @history.truncate(start)
  @history.append(reasons)
  proof only_acts_give(@history)
  prove acts(self) == acts(old self)
}

fn still_stands(event: Event, on_record: [Outage]) -> Bool {
  :outage_found(_, outage) = event else return true
  on_record.has(outage)
}

fn is_from_log(event: Event) -> Bool {
  event is :outage_found(_, outage) and outage.source == :logged
}

proof fn only_acts_give(history: [Event]) {
  claim history.filter(is_act).sum(given_by) == history.sum(given_by)

  if history.size > 0 { only_acts_give(history[..history.size - 1]) }
}

proof fn acts_still_stand(history: [Event], on_record: [Outage]) {
  claim history.filter(event => still_stands(event, on_record)).filter(is_act)
    == history.filter(is_act)

  if history.size > 0 { acts_still_stand(history[..history.size - 1], on_record) }
}

// The rest are the terms that the claims use.

// A case stays in the queue for an unanswered claim, for an agent's request, for an outage that's
// still on record, or because it has lost more than it was last decided on, and for nothing else.
pub spec fn must_stay(case: Case, on_record: [Outage], lost: Int) -> Bool {
  has_reason = any i, event in case.history {
    is_pending(case, i) and is_reason_to_wait(case, event, on_record)
  }

  has_lost_more = any i, event in case.history {
    is_pending(case, i + 1) and event is :decided(latest) and latest.lost < lost
  }

  is_open(case) and (has_reason or has_lost_more)
}

spec fn is_reason_to_wait(case: Case, event: Event, on_record: [Outage]) -> Bool {
  match event {
    :wrote(_) | :queued_by_agent(_) => true
    :outage_found(_, outage) =>
      on_record.has(outage) and (outage.source == :confirmed or not is_pending(case, 0))
    :decided(_) => false
  }
}

// Nothing is added, and an outage that's on record goes only if its buyer goes back to being quiet.
pub spec fn loses_only_withdrawn(before: Case, after: Case, on_record: [Outage]) -> Bool {
  (every event in after.history { before.history.has(event) }) and every event in before.history {
    if event is :outage_found(_, outage) and on_record.has(outage) {
      after.history.has(event) or is_quiet(after)
    }
  }
}

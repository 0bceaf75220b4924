// The desk that this browser has saved, and every change that the page makes to it.
//
// A change is either made and saved, or refused. A refusal alters nothing, and this file tells the
// agent why, so no view has a failure to catch. Where a view has more to do after a change, the
// function's result says whether it was made.
import json
import storage
import extra/undo
import widgets/toasts
import ./files/loading { Report, Sheet }
import ./files/sample
import ./rules/case { Case }
import ./rules/decision { Outcome }
import ./rules/desk { Desk }
import ./rules/flight { Assessment, Flight }
import ./rules/queue
import ./rules/service { Outage }
import ./rules/settlement { Terms }
import ./rules/span { Minute, Span }
import ./rules/times

// A desk, and the name of the change that made it.
data Version { desk: Desk, made_by: Text? }

// Any change may be `not_saved`. The other three stand for whatever the rules refuse, and blame
// another tab. That's safe because a form submits only what those rules allow of the case or the
// flight that it shows, and it follows this tab's own changes.
type ChangeRefusal = not_saved | stale_decision | stale_settlement | stale_outage

fn tell_agent(refusal: ChangeRefusal) {
  message: Text = match refusal {
    :not_saved => "Nothing was changed, because it couldn't be saved. "
      + "This browser's storage is full or blocked, or the page needs a reload."
    :stale_decision => "This case was just changed in another tab, so nothing was done."
    :stale_settlement => "This flight was changed in another tab, so nothing was done."
    :stale_outage => "This flight was just changed in another tab."
  }

  toasts.show(message, kind: :error)
}

live saved =
  storage.slot("desk", sample.week(), shows_notice: false, on.outside_change: forget_versions())

var versions = undo.History<Version>.new(max_steps: 20)

pub var last_change: Text? = none
pub var undo_count = 0
pub live can_undo = @versions.can_undo()
pub live desk = @saved.value
pub live is_unreadable = @saved.is_unreadable
pub live open_cases = queue.entries(@desk, :open)
pub live decided_cases = queue.entries(@desk, :decided)

// `shown` and `assessment` are what the agent decided on, which another tab may have changed since.
pub fn decide(shown: Case, assessment: Assessment, outcome: Outcome, note: Str) {
  (receipt, at) = (shown.purchase.receipt, now())
  _ = try_change("the decision on {receipt}", it => {
    if not it.still_has(shown, assessment) { fail ChangeRefusal.stale_decision }
    it.decide(receipt, outcome, note, at) catch _ { fail ChangeRefusal.stale_decision }
  })
}

// `shown` is the flight as it was previewed. Returns the settlement's number.
pub fn settle(shown: Flight, terms: Terms) -> Int? {
  at = now()
  try_change("the settlement of {shown.id}", it => {
    it.settle(shown, terms, at) catch _ { fail ChangeRefusal.stale_settlement }
  })
}

pub fn confirm_outage(flight_id: Str, down: Span, evidence: Str) -> Bool {
  at = now()
  cause = if evidence.is_blank() { "Passenger reports" } else { evidence.trim() }
  made = try_change("the outage on {flight_id}", it => {
    it.confirm_outage(flight_id, down, cause, at) catch _ { fail ChangeRefusal.stale_outage }
  })

  made is not none
}

pub fn withdraw_outage(flight_id: Str, outage: Outage) {
  name = "withdrawing the outage on {flight_id}"
  _ = try_change(name, it => it.withdraw_outage(flight_id, outage))
}

pub fn enqueue(receipts: [Text]) -> ignorable Bool {
  (name, at) = ("queueing {receipts.size.with_noun("case", "cases")}", now())
  try_change(name, it => it.enqueue(receipts, at)) is not none
}

// A load that's refused has no reports.
pub fn load(sheets: [Sheet]) -> List<Report> {
  (name, at) = ("loading {sheets.size.with_noun("file", "files")}", now())
  try_change(name, it => loading.load(edit it, sheets, at)) else []
}

pub fn start_over(fresh: Desk) -> Bool {
  try_change("starting over", it => it = copy fresh) is not none
}

pub fn undo_last_change() {
  @saved.read_again()
  var version = Version { desk: @desk, made_by: @last_change }
  if not @versions.undo(edit version) { return }
  save(@desk, version.desk) catch refusal {
    @versions.redo(edit version)
    return tell_agent(refusal)
  }

  toasts.show("Undid {@last_change else "the last change"}.")
  @last_change = version.made_by
  @undo_count += 1
}

// Going back past another tab's change would erase it.
fn forget_versions() { @versions.clear() }

// Returns none if the change was refused, once the agent has been told.
fn try_change<R: Owned>(name: Str, make_change: pure fn(edit Desk) -> R fails ChangeRefusal) -> R? {
  answer = change(name, make_change) catch refusal {
    tell_agent(refusal)
    return none
  }

  answer
}

// The change is made to the newest saved desk, so the rules hold across tabs too.
fn change<R: Owned>(name: Str, make_change: pure fn(edit Desk) -> R fails ChangeRefusal) -> R {
  @saved.read_again()
  before = copy @desk
  var after = copy before
  answer = make_change(edit after)
  if after != before {
    save(before, after)
    @versions.record(Version { desk: before, made_by: @last_change })
    @last_change = name
  }

  answer
}

// A slot holds on to a value that it couldn't save, and ignores other tabs until it matches storage
// again. So a failed save is taken back. With no saved desk to match, the room is tried first.
fn save(before: Desk, after: Desk) fails ChangeRefusal {
  if @saved.found is none and not has_room_for(after) { fail :not_saved }
  @saved.change(it => {
    if it != before { fail ChangeRefusal.not_saved }
    it = copy after
  })

  if @saved.has_failed {
    @saved.change(it => it = copy before)
    fail :not_saved
  }
}

fn has_room_for(desk: Desk) -> Bool {
  fits = Storage.set(:local, "trial", json.encode(desk))
  _ = Storage.set(:local, "trial", none)
  fits
}

fn now() -> Minute {
  times.minute_of(Clock.now()) else panic("the clock is set before 1970")
}

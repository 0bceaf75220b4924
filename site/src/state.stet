// The desk that this browser has saved, and every change that the page makes to it.
import json
import storage
import extra/undo
import widgets/toasts
import ./files/loading { Report, Sheet }
import ./files/sample
import ./rules/case { Case }
import ./rules/decision { Outcome }
import ./rules/desk { Desk }
import ./rules/flight { Assessment, Flight }
import ./rules/queue
import ./rules/service { Outage }
import ./rules/settlement { Terms }
import ./rules/span { Minute, Span }
import ./rules/times

// A desk, and the name of the change that made it.
data Version { desk: Desk, made_by: Text? }

pub type OutOfDate {}

// Any change here can fail with this. The agent has been told, so the caller has only to stop.
pub type NotSaved {}

live saved =
  storage.slot("desk", sample.week(), shows_notice: false, on.outside_change: forget_versions())

var versions = undo.History<Version>.new(max_steps: 20)

pub var last_change: Text? = none
pub var undo_count = 0
pub live can_undo = @versions.can_undo()
pub live desk = @saved.value
pub live is_unreadable = @saved.is_unreadable
pub live open_cases = queue.entries(@desk, :open)
pub live decided_cases = queue.entries(@desk, :decided)

// `shown` and `assessment` are what the agent decided on, which another tab may have changed since.
pub fn decide(shown: Case, assessment: Assessment, outcome: Outcome, note: Str) {
  (receipt, at) = (shown.purchase.receipt, now())
  change("the decision on {receipt}", it => {
    if not it.still_has(shown, assessment) { fail OutOfDate {} }
    it.decide(receipt, outcome, note, at)
  })
}

// `shown` is the flight as it was previewed. Returns the settlement's number.
pub fn settle(shown: Flight, terms: Terms) -> Int {
  at = now()
  change("the settlement of {shown.id}", it => it.settle(shown, terms, at))
}

pub fn confirm_outage(flight_id: Str, down: Span, evidence: Str) {
  at = now()
  cause = if evidence.is_blank() { "Passenger reports" } else { evidence.trim() }
  change("the outage on {flight_id}", it => it.confirm_outage(flight_id, down, cause, at))
}

pub fn withdraw_outage(flight_id: Str, outage: Outage) {
  change("withdrawing the outage on {flight_id}", it => it.withdraw_outage(flight_id, outage))
}

pub fn enqueue(receipts: [Text]) {
  at = now()
  change("queueing {receipts.size.with_noun("case", "cases")}", it => it.enqueue(receipts, at))
}

pub fn load(sheets: [Sheet]) -> List<Report> {
  at = now()
  change(
    "loading {sheets.size.with_noun("file", "files")}",
    it => loading.load(edit it, sheets, at),
  )
}

pub fn start_over(fresh: Desk) { change("starting over", it => it = copy fresh) }

pub fn undo_last_change() {
  @saved.read_again()
  var version = Version { desk: @desk, made_by: @last_change }
  if not @versions.undo(edit version) { return }
  save(@desk, version.desk) catch problem {
    @versions.redo(edit version)
    fail problem
  }

  toasts.show("Undid {@last_change else "the last change"}.")
  @last_change = version.made_by
  @undo_count += 1
}

// Going back past another tab's change would erase it.
fn forget_versions() { @versions.clear() }

// The change is made to the newest saved desk, so the rules hold across tabs too.
fn change<R: Owned, E>(name: Str, make_change: pure fn(edit Desk) -> R fails E) -> R
    fails E | NotSaved {
  @saved.read_again()
  before = copy @desk
  var after = copy before
  answer = make_change(edit after)
  if after != before {
    save(before, after)
    @versions.record(Version { desk: before, made_by: @last_change })
    @last_change = name
  }

  answer
}

fn save(before: Desk, after: Desk) {
  if try_to_save(before, after) { return }
  toasts.show(
    "Nothing was changed, because it couldn't be saved. "
      + "This browser's storage is full or blocked, or the page needs a reload.",
    kind: :error,
  )

  fail NotSaved {}
}

// A slot holds on to a value that it couldn't save, and ignores other tabs until it matches storage
// again. So a failed save is taken back. With no saved desk to match, the room is tried first.
fn try_to_save(before: Desk, after: Desk) -> Bool {
  if @saved.found is none and not has_room_for(after) { return false }
  @saved.change(it => {
    if it != before { fail OutOfDate {} }
    it = copy after
  }) catch _ {
    return false
  }

  if not @saved.has_failed { return true }
  @saved.change(it => it = copy before)
  false
}

fn has_room_for(desk: Desk) -> Bool {
  fits = Storage.set(:local, "trial", json.encode(desk))
  _ = Storage.set(:local, "trial", none)
  fits
}

fn now() -> Minute {
  times.minute_of(Clock.now()) else panic("the clock is set before 1970")
}

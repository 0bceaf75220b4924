# Lost Minutes

Lost Minutes is a refund queue for an airline's agent, whose passengers write in to say that the
inflight internet didn't work. It lays each paid session over the flight's outages, suggests a
refund, and finds the other buyers who lost the same service. It has no server, so the desk is saved
in the browser, no money moves, and no reply is sent.

## From a claim to a settled flight

You need Stet and Node 22.15 or later. Stet's pages are experimental, and this one has only been
tried in Chromium. Run this, and open http://127.0.0.1:8080.

    stet run --watch

The page opens on a made-up week. If you've used it before, first press **Restore the sample** under
**Files**, and go back to **Queue**.

1. **Queue** shows Amara Okafor's claim. She paid $24.00, and had 280 usable minutes and 85 lost, so
   she's suggested $8.50. You could also offer credit, or decline with a reason. Press **Pay
   $8.50**, and her reply is ready to copy.
2. Three passengers report an outage from 02:45 to 03:40 that the log lacks. Press **Review
   outage**, which opens the flight with every buyer's session, and a slider for those times. Left
   as they are, they reopen 3 claims, queue 4 buyers who never complained, and add $35.94 to the
   suggested refunds. Press **Confirm outage**.
3. Press **Settle this flight**. The preview has $54.45 in all, of which $5.50 more is for Amara.
4. Press **Settle 9 cases**. The flight now lists settlement S-1, with its replies to download.
5. **Ledger** now lists 14 decisions, with $71.45 refunded and $3.00 credited, and downloads as CSV.

## Loading your own files

Drop CSV files on the **Files** screen, all together or in this order. It has a sample of each to
download, and **Empty the desk** clears away the made-up week.

| Kind | Columns |
|-|-|
| Flights | `flight`, `number`, `origin`, `destination`, `takeoff`, `landing` |
| Coverage gaps | `flight`, `from`, `to`, `area` |
| Outage log | `flight`, `from`, `to`, `cause` |
| Purchases | `receipt`, `flight`, `passenger`, `seat`, `plan`, `price`, `bought` |
| Claims | `claim`, `receipt`, `received`, `message`, and optionally `down_from`, `down_to` |

`flight` is an id for one day's flight, and a plan is `hour`, `three_hours`, `flight` or
`messaging`. Times are in UTC, and money is in US dollars. Save this as claims.csv, and load it onto
the made-up week.

    claim,receipt,received,down_from,down_to,message
    C-301,R-5103,2027-01-07 10:00,2027-01-02 18:15,2027-01-02 19:00,"It was down, so I slept."

The page says "claims.csv: 1 added, 0 already loaded", and Owen Pritchard joins the queue.

## What's proved, and what's only tested

**The main rules about minutes, money, decisions, outages and settlements are proved,** for every
input, of the code that works out the answer or changes the desk. [The rules](#the-rules) below are
proved only where they say so.

**Reading files, drawing the page and saving are only tested.** That includes:

- that the controls pass on the right case, amount, reason, time, ticks and flight;
- that a form or a preview shows what's then given, that a decline's form follows its starting
  reason, and that only the agent picks a chargeback;
- that a settlement's decisions and replies match those that would be made by hand;
- the replies, the downloads, a flight's totals and each ledger line's details;
- the order of the queue, a history and the ledger;
- which flights and gaps are refused, finding possible missing outages, and an outage's preview;
- Undo, two tabs on one desk, and full storage. Blocked storage has only been tried by hand.

The proofs go by what was loaded, and compare ids letter for letter unless a rule says otherwise.
Undo and starting over replace the whole desk, so they can remove a decision, a chargeback or a
settlement, and [an earlier version](#earlier-versions) may have saved what's now refused. This runs
the proofs and the tests.

    stet prove && stet test

## The rules

### Minutes and money

These are proved:

- **A session starts at the purchase or at takeoff,** whichever is later, and ends by landing.
- **Each lost minute counts once, and only within the time purchased.** An outage inside an
  advertised gap isn't lost time, as no service was promised. Usable, lost and advertised minutes
  add up to the session, and the timeline is given each minute's true state.
- **The suggestion is the price times the lost minutes over the plan's rated minutes,** rounded up
  to a cent, and at most the price. The plans are rated at 60 minutes (1 hour), 180 (3 hours) and
  240 (flight and messaging). Losing more never gets less, and whoever paid and lost time is
  suggested something.
- **The same plan, price and lost time get the same suggestion** on any two flights, even if nothing
  was usable.
- **What's due is the suggestion less what's been given, leaving out bonuses.** It's never more than
  what's left of the price, so whoever has had it all back is due nothing, and counts as repaid.
- **Refunds and credits on a receipt never exceed its price,** bonuses included. Credit counts at
  face value from the moment that it's offered.

If time was lost and no minute was usable, but the suggestion falls short of the price, the page
prompts the agent to give it all, unless it was charged back.

### Decisions

These are proved:

- **Money is given only by a decision,** whether by hand or in a settlement. An open case takes any
  payment that fits in the price, unless it was charged back, and a decided one takes none.
- **A decision by hand changes only its own case.** It's recorded as it was given, with any bonus
  and the minutes lost. One that's refused changes nothing.
- **While money is due, a decision either gives some or has a reason.** Even a cent counts.
- **A decline needs a reason,** and "Another reason" needs a note.
- **"No change" closes a reopened case.** It needs an earlier decision, and a note too while
  anything is due.
- **A decline's reason has to fit the records,** and so does one that "No change" keeps. Nobody who
  lost time is told "No outage", "Slow" or "Advertised coverage gap", and nobody who's still due
  money is told "Already repaid". An outage inside a gap doesn't rule out "No outage".
- **A decline starts on a reason only where the records show one:** already repaid, an advertised
  gap or no outage. It starts on the gap just if the session has a gap and no lost time, and none of
  the case's claims reports a minute outside the flight's gaps.
- **No change to the desk loses a purchase, a claim, a decision or an agent's request,** or anything
  in a history up to its latest decision.
- **The ledger has as many lines as there are decisions,** and they add up to all the refunds and
  all the credits.

Where a decline starts on no reason, the agent picks any that fits, which may still be the gap. Her
note goes into the reply, the history and the ledger. A reply names no receipt. The ledger has the
latest decision first, but doesn't keep the order of those within one minute.

### A bonus for taking credit

These are proved:

- **Only a credit earns a bonus, which is a quarter of its amount, rounded up to a cent.** The
  amount is what the agent enters, or in a settlement what's due, and the two make one credit. Each
  bonus is rounded by itself, so several small credits can earn more than one large one.
- **It's cut to what the amount leaves of the price,** and never gets a credit refused. On a $24.00
  pass, $20.00 earns $4.00, and $24.00 earns nothing.
- **It isn't payment for lost time,** so "Already repaid" goes by the amounts before their bonuses.
- **Choosing credit never lowers what a passenger has had plus what they're due.** But if more lost
  time turns up, the bonus can leave less of the price to pay them with.

The agent sees the bonus before she confirms, and is told if it's cut. The form names it, and so
does each row to pay in a preview while credit is chosen. The reply and the history name it too. The
button, badges, the ledger, both downloads and every total give the whole credit.

### Chargebacks

Declining as "Already charged back" records that the card's issuer has returned the whole price, so
partial chargebacks aren't handled. It's proved that nothing else records one, that no later change
removes it, and that **nothing more is then due, refunded or credited on that case.**

The case keeps its lost minutes and its suggestion, and is reopened like any other. A chargeback
adds nothing to "Refunded", "Credited" or "Given back", and the case's replies and badge give no
total. An outage's preview still counts that buyer in what it adds to the suggestions.

### Outages and the queue

These are proved:

- **The queue has exactly the open cases.** The other buyers that a case lists are exactly those who
  lost one of the same minutes. Those offered for queueing paid, lost time and have no history.
- **A new claim opens its own case,** even one that's been decided, and changes no other.
- **A decided case is reopened whenever it turns out to have lost more minutes** than were known at
  its decision.
- **Confirming an outage opens every claim from that flight, and queues every buyer who paid for
  one of its minutes outside a gap.** Each gains one line of history, and all other cases stay as
  they were. It's refused just when it runs outside the flight or adds no lost minute.
- **Withdrawing a confirmed outage takes the cases that were waiting only for it out of the queue.**
  Nobody joins the queue, the log isn't changed, and what was paid stays paid. An open case on that
  flight stays just if:
  - it has an unanswered claim, or the agent queued it;
  - it's waiting for another outage that's still on record, though a logged one doesn't hold a
    silent buyer who has had no decision; or
  - it has lost more minutes than were known at its last decision.
- **A log that's loaded late reopens just the decided cases that it costs time.** It adds a line to
  the open ones that it costs time, and leaves the rest alone, so a silent buyer waits until the
  agent queues them. A late gap changes no case's history.
- **A late purchase is queued just if a confirmed outage covers a minute that it paid for, outside a
  gap.** It changes no other case.

A withdrawn outage leaves the history of a case that stays for another reason. But if the case stays
only because the log has the same minutes by then, its history still names that outage.

The flights point out times that several passengers report and the log lacks. There, reports with
the same name and seat count as one passenger's, while elsewhere each purchase counts as a buyer. A
free pass that an outage queues has to be declined by hand.

### Settling a flight

These are proved:

- **A preview lists just the flight's open cases, and the buyers with no history who are due
  money.** A case is left for the agent just if one of these applies, and for the first that does:
  1. She reopened it herself since its last decision. Queueing a silent buyer isn't reopening.
  2. Its last decision left money due, on the minutes known then.
  3. Its unanswered claims report more than 10 minutes of its session that the records call usable.
     Each minute counts once.
  4. Its page prompts her to give the whole price.
  5. Nothing is due, and it has an unanswered claim or can't take "No change".
- **A settlement decides every ticked case, or none.** It's refused just if that flight has changed
  since the preview, or no row is ticked. A case that's left is never decided.
- **Each ticked case gains one ordinary decision, and no other case changes.** It's paid exactly
  what's due, plus any bonus, or is closed with "No change" if nothing is due. The decision has her
  choice of refund or credit, her note and the settlement's number. A silent buyer is queued first,
  as by hand, so their history has both lines.
- **It never declines anyone, or leaves anything due on a case that it decides.** Only a bonus takes
  anyone past their suggestion, and its "No change" never answers a claim or keeps a reason that no
  longer fits.
- **Its record has the preview's counts, the total that was given, and one reply for each
  decision.** No later change alters or drops it.

In the preview, a row that's left says why, and she can untick any other. Unticked rows are counted
apart from those that are left, and a search or a filter changes no tick. The preview doesn't show
who has an unanswered claim. Her choices last if she looks at a case and comes back, while **Settle
this flight** or a reload starts afresh. The preview follows her own Undo. If another tab changes
the flight, the page says so, and the preview stays as it was until she asks for a fresh one, which
keeps her choices.

Settlements are numbered S-1, S-2 and so on, across the desk. A decision shows its number in the
history and the ledger, whose CSV has it in a last column, `settlement`. **Download replies** gives
a CSV with a row for each decision, as it was when she settled. It's sorted by receipt as text, so
R-10 comes before R-9. Both downloads put an apostrophe before whatever a spreadsheet might run as a
formula, and before some receipts that are all digits, such as `007`.

### Files

These are proved:

- **A receipt has one case, and a flight's id has one flight.** Loading either again adds nothing.
- **No load adds a purchase whose receipt differs only in capitals from another,** on any flight,
  even if both are in one file.
- **The desk calls a record "already loaded" only if it has it,** on the flight or receipt that the
  record names.
- **No purchase is added if it's dated more than six hours before takeoff.** A new receipt that's
  dated from then until landing is added. For a pass that really was bought earlier, give the
  takeoff time.

These are only tested:

- Commas, semicolons, tabs or bars may separate a file's cells. Its headings alone decide which, so
  a quoted cell may hold anything. That means that two stray quotes swallow the rows between them,
  with no warning.
- A file's kind is told from its columns. It's refused if it has all the columns of two kinds, or
  repeats one that's used, and the report names that column.
- A heading may be in any capitals, and a space or a dash (`-`) in it counts as an underscore, so
  `Down from` is `down_from`. The page guesses no further, and a claims file with `start` and `end`
  loads without its times.
- Other columns are ignored, even if they repeat. The report on a file that loads names each of
  their headings once, leaving out blank ones, and shows as a warning. If one was needed, undo the
  load and rename it.
- A row that's already loaded is skipped, and a bad one is named by its line, up to 20 a file. One
  that's refused for its receipt's capitals has both receipts named. Broken CSV, such as a comma
  outside quotes, stops the file there, and the page says so.
- Times are whole minutes, and any seconds are dropped. A row whose times span a day or more is
  refused, and so is a price over $10,000.
- A claim has to give a loaded purchase's receipt exactly. One claim id may cover two receipts, so
  if a row's receipt is corrected and it's loaded again, the first passenger keeps the claim too.

### Undo and starting over

It's proved that **"Empty the desk", "Restore the sample" and "Withdraw" act only after a yes in a
dialog.** That proof rests on Stet's experimental model of a page.

- Undo goes back 20 changes, until the page is reloaded or another tab changes the desk. It doesn't
  ask first, and a whole settlement is one change.
- Undo frees a settlement's number, even if its replies were downloaded. It leaves a load's report
  showing.
- Only Undo takes back a chargeback or a loaded row, which can't be edited. After a reload, a
  mistake in either is final, unless you start over.

### Saving

It's proved, on that same model, that **a green pop-up, such as "Settled as S-1", is shown only once
a change has gone through.** Undo's notice and files' reports are only tested.

- **There's no backup.** The desk is only in this browser, and only the ledger and settlements'
  replies can be downloaded.
- **A crash can lose the last minute of saves,** even a settlement whose replies are downloaded, so
  those cases could be paid again.
- A decision is refused if another tab has changed its case or its minutes since they were shown.
  But if two tabs save within a few milliseconds, one change may be lost.
- A saved desk is checked as it's read. If a case is over its price, or a receipt or a flight is
  repeated, the page says that it couldn't read the desk and shows the sample. That save is set
  aside at the next change, and the page can't bring it back.

**A change that can't be saved isn't made,** even if it's an Undo. The page says so each time, and
keeps what you typed and ticked. You can still read the desk and download from it.

- **If the browser blocks storage,** allow this site to keep data, and reload.
- **If the page has been updated** since the tab was opened, reload.
- **If the desk is full,** undo a large load, or download the ledger and each settlement's replies
  and press **Empty the desk**. Then load only purchases that have had no refund, credit or
  chargeback, since an emptied desk would offer to pay them again. To keep the old desk for reading,
  load new flights in another browser profile instead.
- **If a large save can't be read,** there may be no room to set it aside, so even **Empty the
  desk** is refused. Clearing this site's data in the browser removes it for good.

### Size, speed and display

- The desk is full at about 25,000 purchases. A settlement keeps its replies, so each case that it
  decides takes about as much room as two more purchases.
- With 300 buyers and five outages, a tick takes about 30 ms and settling under a second. With 5,000
  buyers, settling and drawing the flight again takes about 8 seconds. A flight with 300 buyers and
  100 outages takes seconds to draw.
- Timelines have no bars in high-contrast mode, though their minutes are still given.

### Earlier versions

A desk that an earlier version saved is taken as it is, if it passes the check above. So it may
have:

- a payment after a chargeback, or a "No change" with money due and no note;
- credits with no bonus, like R-8802's in the sample;
- a purchase from any time before takeoff, which stays though its row is now refused;
- both `r-1002` and `R-1002`, each of which can then be paid;
- a case that was left in the queue for a withdrawn outage, which waits for "No change" or for the
  next withdrawal on its flight.

Going back to an earlier version loses data at its first save. One from before the bonus keeps each
whole credit but forgets its bonus, which then counts as payment for lost time. One from before
settlements also drops their records and numbers, though it keeps the decisions.

## The code

In site/src/:

- rules/ has the rules and their claims, and policy.stet there has the plans. Each file ends with
  the terms that its claims use, which are kept apart from the code that they check.
- files/ reads CSV. Like rules/, it has no vars or views.
- state.stet makes every change to the saved desk, and tells the agent when one is refused.
- views/ draws the desk, and views/helpers.tests has the steps that the page's tests share.
- earlier_desks/ has desks that earlier versions saved, and their tests.

The page uses Stet's look, data_table, range_slider, uploads, undo, icons, avatar, dialog, toasts,
tabs and tooltips. It leaves these:

- **data_table** for the queue and the buyers' lanes, since one is a list of links and the other a
  drawing on a shared time axis. A flight's few settlements are a plain list too.
- **data_table's own selection** in a settlement's preview, since its rows start unticked and any of
  them can be ticked. The preview draws its own boxes in the table's cells.
- **panes,** since the queue gains nothing from more width, and gives way to the case on a phone.
- **zoomable,** since it would scale a timeline's labels too, and a whole flight fits.
- **menus, combobox and shortcuts,** since the few choices fit plain buttons and one select.

# Lost Minutes

A refund queue for inflight internet. It lays each passenger's paid session over the flight's
outages, suggests a refund, and finds the other buyers who lost the same service. It has no server:
the desk is saved in the browser, no money moves, and no reply is sent.

It's written in Stet, whose pages are experimental, and it has only been tried in Chromium.

    stet run --watch    # serves the page, and needs Node 22.15 or later
    stet prove && stet test

## Using it

The page opens on a made-up week. For a tour, press **Review outage** on the first claim, drag the
slider, confirm, and press **Settle this flight**.

- **Queue** shows each case on a timeline, with its usable minutes and suggestion. Pay, offer credit
  or decline with a reason, and copy the reply. Below are the others who lost the same minutes.
- **Flights** shows every buyer's session, and points out times that several passengers report and
  the log lacks. Before you confirm an outage, it shows whom that reopens and queues, and what it
  adds to the suggestions. You can settle all of a flight's plain cases at once.
- **Ledger** lists every decision, and downloads as CSV.
- **Files** loads your own flights, gaps, outage logs, purchases and claims from CSV. It has a
  sample of each to download.

### When a change can't be saved

**A change that can't be saved isn't made,** whether it's a decision, a settlement, a load, an Undo
or any other. The page says so each time, and keeps what you typed and ticked. You can still read
the desk and download from it.

- **If the browser blocks storage,** allow this site to keep data, and reload.
- **If the page has been updated** since the tab was opened, reload.
- **If the desk is full,** download the ledger and each settlement's replies, and press **Empty the
  desk**. Then load only purchases that have had no refund, credit or chargeback. An emptied desk
  has forgotten those, and would offer to pay them again. To keep the old desk for reading, load new
  flights in another browser profile instead. Undoing a large load also makes room.
- **If a large save can't be read,** there may be no room to set it aside, so even **Empty the
  desk** is refused. Clearing this site's data in the browser removes it for good.

## The refund policy

- **The suggestion** is the price times the lost minutes over the plan's rated minutes, rounded up
  to a cent, and at most the price. The plans are rated at 60 minutes (1 hour), 180 (3 hours) and
  240 (flight and messaging), in site/src/rules/policy.stet.
- **A session with nothing usable follows the same formula,** so that a short flight and a long one
  get the same suggestion. The page prompts the agent to give the whole price, unless it was charged
  back.
- **An outage inside an advertised gap isn't lost time,** as no service was promised.
- **A confirmed outage reopens every earlier claim from that flight.** "No change" closes one
  again, unless it was declined for a reason that the records now contradict.
- **While anything is due, "No change" needs a note,** which goes into the reply, the history and
  the ledger. Where nothing is due, as after a chargeback, it needs none.
- **A decline starts on a reason only where the records support it:** already repaid, an advertised
  gap or no outage. Otherwise the agent has to pick one, so a chargeback is always her own choice.
- **It doesn't start on the gap if any of the case's claims reports a minute outside the flight's
  gaps.** It then starts on no reason, and the agent can still pick that one.

### A bonus for taking credit

A credit earns a bonus of a quarter of its amount, rounded up to a cent for each passenger. The
amount is what the agent enters, or in a settlement what's due. The two are offered as one credit.

- **She sees it before she confirms.** The button gives the whole credit, and the form names the
  bonus. While credit is chosen in a preview, each row to pay shows its bonus, and the total
  includes them.
- **The reply and the history name the bonus.** Badges, the ledger, both downloads and every total
  give the whole credit.
- **It isn't payment for lost time.** What's due, and whether a passenger is "Already repaid", are
  worked out from the amounts before their bonuses.
- **It counts against the price, like any credit.** So it's cut to what the amount leaves of the
  price, and the page says so. On a $24.00 pass, $20.00 earns $4.00, and $24.00 earns nothing.
- **What's due is never more than what's left of the price,** though a bonus may have used some of
  that. Whoever has had the whole price back is due nothing, and counts as repaid.
- **Credits from before there was a bonus have none.** That includes R-8802's in the sample.

### Chargebacks

Declining as "Already charged back" records that the card's issuer has returned the whole price.
From then on nothing is due, and no refund or credit is accepted. The case keeps its lost minutes
and its suggestion, and is reopened like any other. A chargeback adds nothing to "Refunded",
"Credited" or "Given back", and the case's replies and badge give no total. There are two limits:

- **Only Undo takes a chargeback back.** So one that's in a saved desk is final once the page has
  been reloaded, even if it was a mistake.
- **Partial chargebacks aren't handled.** Every chargeback counts as the whole price.

### Settling a flight

**Settle this flight** previews the flight's open cases, and the buyers with no history who are due
money. A case is left for the agent for the first of these that applies, and its row says which:

1. She reopened it herself since its last decision. Queueing a silent buyer isn't reopening.
2. Its last decision left money due, on the minutes known then.
3. Its unanswered claims report more than 10 minutes of its session that the records call usable.
   Each minute counts once.
4. Its page prompts her to give the whole price.
5. Nothing is due, and it has an unanswered claim or can't take "No change".

Every other case is paid exactly what's due, with its bonus if that's in credit, or is closed with
"No change" if nothing is due.

- **She can untick any row that isn't left,** chooses refund or credit for all the payments, and may
  write one note for all the replies. Confirming needs a ticked row. Unticked rows are counted apart
  from those that are left, and a search or a filter changes no tick. Her choices last if she looks
  at a case and comes back, while **Settle this flight** or a reload starts afresh.
- **Each ticked case gets an ordinary decision,** and the rest stay as they were. A silent buyer is
  queued and decided in one go, so their history has both lines, as it would by hand. One Undo takes
  it all back.
- **If another tab has changed the flight since the preview was shown, nothing is done,** and the
  page says so. The preview stays as it was until she asks for a fresh one, which keeps her choices.
  It follows her own Undo, and a change to another flight doesn't stop it.
- **Settlements are numbered S-1, S-2 and so on, across the desk.** A decision shows its number in
  the history and the ledger, whose CSV has it in a last column, `settlement`.
- **A flight lists its settlements, each with "Download replies".** That's a CSV with a row for each
  decision, sorted by receipt as text, so R-10 comes before R-9. It gives the replies as they were
  when she settled, whatever happens later. As in the ledger's, an apostrophe goes before whatever a
  spreadsheet might run as a formula.

## The rules that are proved

Each of these is proved of the code that works out the answer or changes the desk, which is nearly
all in site/src/rules/. Reading files, drawing the page and saving are
[only tested](#whats-only-tested), and there are [a few other limits](#where-the-proofs-stop).

### Minutes and money

- **Each lost minute counts once, and only within the time purchased.** Usable, lost and advertised
  minutes add up to the session, and the timeline is given each minute's true state.
- **The same plan, price and lost time get the same suggestion,** on any two flights. It follows
  the formula above, losing more never gets less, and whoever paid and lost time is suggested
  something.
- **What's due is the suggestion less what's been given, leaving out bonuses.** It's never more than
  what's left of the price, and is nothing after a chargeback.
- **Refunds and credits on a receipt never exceed its price,** bonuses included. An open case takes
  any payment that fits, unless it was charged back, and a decided one takes none.
- **Only a credit earns a bonus, and it's the same by hand as in a settlement.** It's a quarter of
  the amount, rounded up, or what the amount leaves of the price if that's less. A credit is never
  refused because of its bonus.
- **Choosing credit never lowers a passenger's total,** which is what they've had plus what they're
  due. But if more lost time turns up, the bonus can leave less to pay them later, since it has used
  up some of the price.
- **Once a case is charged back, nothing more is due, refunded or credited on it.** Only a decline
  as "Already charged back" records a chargeback, and no later change removes it.
- **The ledger has as many lines as there are decisions,** and they add up to all the refunds and
  all the credits.

### Decisions

- **A decision that's made by hand changes only its own case.** It's recorded as it was given, with
  a credit's bonus and the minutes lost. One that's refused changes nothing.
- **Money is given only by a decision,** whether by hand or in a settlement.
- **A decline needs a reason,** and "Another reason" needs a note.
- **"No change" needs an earlier decision,** and a note too while anything is due.
- **While money is due, a decision either gives some or has a reason.** Any payment counts, even a
  cent.
- **A decline's reason has to fit the minutes and the money,** and so does one that "No change"
  keeps. Nobody who lost time is told "No outage", "Slow" or "Advertised coverage gap", and nobody
  who's still due money is told "Already repaid". An outage inside a gap isn't lost time, so it
  doesn't rule out "No outage".
- **A decline starts only on a reason that the records show.** It starts on the advertised gap just
  if the session has a gap and no lost time, and the passenger reported no time outside the gaps.
- **No change loses a purchase, a claim, a decision or an agent's request,** or anything in a
  history up to its latest decision.

### Outages and the queue

- **Confirming an outage opens every claim from that flight, and queues every buyer who paid for
  one of its minutes outside a gap.** Each gains one line of history, and all other cases stay as
  they were. It's refused just when it runs outside the flight or adds no lost minute.
- **Withdrawing an outage takes the cases that were waiting only for it out of the queue.** Nobody
  joins the queue, and the log isn't changed. An open case on that flight stays just if:
  - it has an unanswered claim, or the agent queued it;
  - it's waiting for another outage that's still on record, though a logged one doesn't hold a
    silent buyer who has had no decision; or
  - it has lost more minutes than were known at its last decision.
- **A log that's loaded late reopens just the decided cases that it costs time.** It adds a line to
  the open ones that it costs time, and leaves the rest alone. A late gap changes no case's history.
- **A late purchase is queued just if a confirmed outage covers a minute that it paid for, outside a
  gap.** A new claim opens its own case. Neither changes any other.
- **A decided case is reopened whenever it turns out to have lost more minutes** than were known at
  its decision.
- **The queue has exactly the open cases.** The other buyers that a case lists are exactly those who
  lost one of the same minutes. Those offered for queueing paid, lost time and have no history.

### Settlements

- **A preview lists just the open cases, and the buyers with no history who are due money.** A case
  is left just if one of the five reasons applies, and for the first that does.
- **A settlement decides every ticked case, or none.** It's refused just if the flight has changed
  since the preview, or no row is ticked. Otherwise each ticked case gains one decision, for exactly
  what was due plus any bonus, with her choice of refund or credit, her note and the settlement's
  number. No other case changes.
- **A settlement never decides a case that's left for the agent, and never declines anyone.** It
  leaves nothing due on a case that it decides, and only a bonus takes anyone past their suggestion.
  Its "No change" never answers a claim, or keeps a reason that no longer fits.
- **A settlement's record has the preview's counts, the total that was given, and one reply for each
  of its decisions.** No later change alters or drops it. The replies' wording and their download
  are only tested.

### Loading and starting over

- **A receipt has one case, and a flight's id has one flight.** Loading either again adds nothing.
- **No load adds a purchase whose receipt differs only in capitals from another,** on any flight.
- **The desk calls a record "already loaded" only if it has it,** on the flight or receipt that the
  record names.
- **No purchase is added if it's dated more than six hours before takeoff.** A new receipt that's
  dated from then until landing is added.
- **"Empty the desk", "Restore the sample" and "Withdraw" act only after a yes in a dialog.** This
  proof rests on Stet's experimental model of a page, and so does the next.
- **A green pop-up, such as "Settled as S-1", is shown only once a change has gone through.** That
  one which can't be saved doesn't go through is only tested, as are Undo's notice and files'
  reports.

### Where the proofs stop

- The rules go by what was loaded. Apart from that test of a new receipt, they compare ids letter
  for letter.
- Undo, "Empty the desk" and "Restore the sample" replace the whole desk, so they can remove a
  decision, a chargeback or a settlement. Undo doesn't ask first.
- A saved desk is checked as it's read. If a case is over its price, or a receipt or a flight is
  repeated, the page says that it couldn't read the desk and shows the sample. The rest is taken as
  it is. So a desk from an earlier version may have a payment after a chargeback, a "No change" with
  money due and no note, or a purchase from any time before takeoff. It may also have both `r-1002`
  and `R-1002`, and each can then be paid.
- Going back to an earlier version of the page loses data at its first save. One from before the
  bonus keeps each whole credit but forgets its bonus, which then counts as payment for lost time.
  One from before settlements also drops their records and numbers, though it keeps the decisions.
  A tab that was left open on an earlier version says that it couldn't save, so reload it.

## What's only tested

- All that the page draws, and that its controls pass the right case, amount, reason and time to
  those rules. That includes that only the agent picks a chargeback, and that the form opens on the
  starting reason and follows it.
- That a settlement's preview draws its rows and counts, and passes on her ticks and the flight as
  it was shown. That its decisions and replies match those that would be made by hand.
- That the form and the preview show the credit that's then given, and that the reply and the
  history name its bonus. That credits in the sample and in an earlier desk have none.
- Reading CSV and times, telling a file's kind and separator, and which flights and gaps are
  refused. That other columns change nothing, and are named in the report.
- The order of the queue, a history and the ledger, each ledger line's details, a flight's totals,
  an outage's preview and the replies.
- Finding possible missing outages.
- That a withdrawn outage leaves the history of a case that stays in the queue for another reason.
- That each control's change is refused while storage is full, alters nothing, and works once
  there's room. Blocked storage has only been tried by hand.
- Saving, Undo, and two tabs on one desk. A decision is refused if another tab has changed its case
  or its minutes since they were shown. Browsers have no lock on this storage, so if two tabs save
  within a few milliseconds, one change may be lost.

## Other things that you'd notice

- Times are whole minutes in UTC, and money is US dollars. A time in a file may have seconds, which
  are dropped. A row whose times span a day or more is refused, and so is a price over $10,000.
- A session starts at the purchase or at takeoff, whichever is later, and ends by landing.
- A purchase that's dated more than six hours before takeoff is refused, and exactly six is fine.
  For a pass that really was bought earlier, give the takeoff time. Such a row is refused even if an
  earlier version loaded it, and that purchase stays on the desk.
- Reports with the same name and seat count as one passenger's. Elsewhere, each purchase counts as a
  buyer.
- A second claim about a purchase reopens its case. A claim with no purchase isn't loaded.
- A new receipt that differs only in capitals from a loaded one is refused, even if that's from the
  same file, and the report names both. A claim has to give its receipt exactly.
- One claim id may cover two receipts, and is loaded for both. So if a row's receipt is corrected
  and it's loaded again, the first passenger keeps the claim too.
- Commas, semicolons, tabs or bars may separate a file's cells. Its headings alone decide which, so
  a quoted cell may hold anything.
- A file's kind is told from its columns, and one that has all the columns of two kinds is refused.
- A heading may be in any capitals, and a space or a dash (`-`) in it counts as an underscore. So
  `Down from` is `down_from`. The page guesses no further, and a claims file with `start` and `end`
  loads without its times.
- Other columns are ignored, even if they repeat. The report on a file that loads names each of
  their headings once, leaving out blank ones, and shows as a warning. If one was needed, undo the
  load and rename it.
- If a column that's used is repeated, nothing in that file loads, and the report names the column.
- A row that's already loaded is skipped, and a bad one is named by its line, up to 20 a file.
  Broken CSV, such as a comma outside quotes, stops the file there, and the page says so.
- Loaded rows can't be edited, so undo the load. After a reload, neither a row nor a chargeback can
  be corrected, and only emptying the desk removes one.
- There's no backup. The desk is only in this browser, which can lose the last minute of saves if
  it's killed, and only the ledger and settlements' replies can be downloaded. A save that can't be
  read is set aside at the next change, and the page can't bring it back.
- A log that's loaded late reopens the decided cases that it costs time. Silent buyers who were hit
  only by a logged outage are listed, and queued when the agent asks.
- An outage's preview counts a charged-back buyer in what it adds to the suggestions, though nothing
  will be due to them.
- A confirmed outage can be withdrawn. Cases that were waiting only for it leave the queue, and what
  was paid stays paid. The log alone doesn't then hold a silent buyer in the queue. If the log has
  the same minutes by then, a reopened case that lost them stays open, and its history still names
  the withdrawn outage.
- A case that an old version left in the queue for a withdrawn outage waits for "No change", or for
  the next withdrawal on its flight.
- Credit counts at face value from the moment that it's offered.
- Each credit's bonus is rounded up by itself, so several small credits can earn more than one large
  one.
- The browser holds about 25,000 purchases, and then [the desk is
  full](#when-a-change-cant-be-saved). A settlement keeps its replies, so each case that it decides
  takes about as much room as two more purchases.
- With 300 buyers and five outages, a tick takes about 30 ms and settling under a second. With 5,000
  buyers, settling and drawing the flight again takes about 8 seconds.
- A flight with 300 buyers and 100 outages takes seconds to draw.
- Undo goes back 20 changes, until the page is reloaded or another tab changes the desk.

## The code

In site/src/, rules/ and files/ have no vars or views, state.stet makes every change to the saved
desk, and views/ draws it.

The page uses Stet's look, data_table, range_slider, uploads, undo, icons, avatar, dialog, toasts,
tabs and tooltips. It leaves these:

- **data_table** for the queue and the buyers' lanes, since one is a list of links and the other a
  drawing on a shared time axis. A flight's few settlements are a plain list too.
- **data_table's own selection** in a settlement's preview, since its rows start unticked and any of
  them can be ticked. The preview draws its own boxes in the table's cells.
- **panes,** since the queue gains nothing from more width, and gives way to the case on a phone.
- **zoomable,** since it would scale a timeline's labels too, and a whole flight fits.
- **menus, combobox and shortcuts,** since the few choices fit plain buttons and one select.

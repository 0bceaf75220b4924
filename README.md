# Lost Minutes

A refund queue for inflight internet. It lays each passenger's paid session over the flight's
outages, suggests a refund, and finds the other buyers who lost the same service. It has no server:
the desk is saved in the browser, no money moves, and no reply is sent.

It's written in Stet, whose pages are experimental, and it has only been tried in Chromium.

    stet run --watch    # serves the page, and needs Node 22.15 or later
    stet prove && stet test

## A question for the owner

**May a bonus take a passenger past the price that they paid?** SPEC.md says that refunds and
credits together never exceed it, and the ticket for the bonus doesn't lift that. So for now the
price wins, as [the bonus's rules](#a-bonus-for-taking-credit) say. A passenger who's due the whole
price then has no reason to prefer credit. In the sample, that's three of the five to pay on ZQ 881.

## Using it

The page opens on a made-up week. For a tour, press **Review outage** on the first claim, drag the
slider, confirm, and press **Settle this flight**.

- **Queue** shows each case on a timeline, with its usable minutes and suggestion. Pay, offer credit
  or decline with a reason, and copy the reply. Below are the others who lost the same minutes.
- **Flights** shows every buyer's session, and points out times that several passengers report and
  the log lacks. Before you confirm an outage, it shows whom that reopens and queues, and what it
  adds to the suggestions. You can settle all of a flight's plain cases at once.
- **Ledger** lists every decision, and downloads as CSV.
- **Files** loads your own flights, gaps, outage logs, purchases and claims from CSV. It has a
  sample of each to download.

## The refund policy

- **The suggestion** is the price times the lost minutes over the plan's rated minutes, rounded up
  to a cent, and at most the price. The plans are rated at 60 minutes (1 hour), 180 (3 hours) and
  240 (flight and messaging), in site/src/rules/policy.stet.
- **A session with nothing usable follows the same formula,** so that a short flight and a long one
  get the same suggestion. The page prompts the agent to give the whole price, unless it was charged
  back.
- **An outage inside an advertised gap isn't lost time,** as no service was promised.
- **A confirmed outage reopens every earlier claim from that flight.** "No change" closes one
  again, unless it was declined for a reason that the records now contradict.
- **While anything is due, "No change" needs a note,** which goes into the reply, the history and
  the ledger. Where nothing is due, as after a chargeback, it needs none.
- **A decline starts on a reason only where the records support it:** already repaid, an advertised
  gap or no outage. Otherwise the agent has to pick one, so a chargeback is always her own choice.
- **It doesn't start on the gap if any of the case's claims reports a minute outside the flight's
  gaps.** It then starts on no reason, and the agent can still pick that one.

### A bonus for taking credit

A credit earns a bonus of a quarter of its amount, rounded up to a cent for each passenger. The
amount is what the agent enters, or in a settlement what's due. The two are offered as one credit.

- **She sees it before she confirms.** The button gives the whole credit, and the form names the
  bonus. While credit is chosen in a preview, each row to pay shows its bonus, and the total
  includes them.
- **The reply and the history name the bonus.** Badges, the ledger, both downloads and every total
  give the whole credit.
- **It isn't payment for lost time.** What's due, and whether a passenger is "Already repaid", are
  worked out from the amounts before their bonuses.
- **It counts against the price, like any credit.** So it's cut to what the amount leaves of the
  price, and the page says so. On a $24.00 pass, $20.00 earns $4.00, and $24.00 earns nothing.
- **What's due is never more than what's left of the price,** though a bonus may have used some of
  that. Whoever has had the whole price back is due nothing, and counts as repaid.
- **Credits from before there was a bonus have none.** That includes R-8802's in the sample.

### Chargebacks

Declining as "Already charged back" records that the card's issuer has returned the whole price.
From then on nothing is due, and no refund or credit is accepted. The case keeps its lost minutes
and its suggestion, and is reopened like any other. A chargeback adds nothing to "Refunded",
"Credited" or "Given back", and the case's replies and badge give no total. There are two limits:

- **Only Undo takes a chargeback back.** So one that's in a saved desk is final once the page has
  been reloaded, even if it was a mistake.
- **Partial chargebacks aren't handled.** Every chargeback counts as the whole price.

### Settling a flight

**Settle this flight** previews the flight's open cases, and the buyers with no history who are due
money. A case is left for the agent for the first of these that applies, and its row says which:

1. She reopened it herself since its last decision. Queueing a silent buyer isn't reopening.
2. Its last decision left money due, on the minutes known then.
3. Its unanswered claims report more than 10 minutes of its session that the records call usable.
   Each minute counts once.
4. Its page prompts her to give the whole price.
5. Nothing is due, and it has an unanswered claim or can't take "No change".

Every other case is paid exactly what's due, with its bonus if that's in credit, or is closed with
"No change" if nothing is due.

- **She can untick any row that isn't left,** chooses refund or credit for all the payments, and may
  write one note for all the replies. Confirming needs a ticked row. Unticked rows are counted apart
  from those that are left, and a search or a filter changes no tick. Her choices last if she looks
  at a case and comes back, while **Settle this flight** or a reload starts afresh.
- **Each ticked case gets an ordinary decision,** and the rest stay as they were. A silent buyer is
  queued and decided in one go, so their history has both lines, as it would by hand. One Undo takes
  it all back.
- **If another tab has changed the flight since the preview was shown, nothing is done,** and the
  page says so. The preview stays as it was until she asks for a fresh one, which keeps her choices.
  It follows her own Undo, and a change to another flight doesn't stop it.
- **Settlements are numbered S-1, S-2 and so on, across the desk.** A decision shows its number in
  the history and the ledger, whose CSV has it in a last column, `settlement`.
- **A flight lists its settlements, each with "Download replies".** That's a CSV with a row for each
  decision, sorted by receipt as text, so R-10 comes before R-9. It gives the replies as they were
  when she settled, whatever happens later. As in the ledger's, an apostrophe goes before whatever a
  spreadsheet might run as a formula.

## The rules that are proved

These are claims in site/src/rules/, but for the last two, and hold for every call that returns.

- **Each lost minute counts once, and only within the time purchased.** Usable, lost and advertised
  minutes add up to the session. The stretches that are given to the timeline cover just the
  session, and have each minute in its true state.
- **Refunds and credits together never exceed the price paid,** bonuses included. That's part of a
  case's type, so no code can make a case that breaks it. An open case takes any payment that fits,
  unless it was charged back, and a decided one takes none.
- **Only a credit earns a bonus, and it's the same by hand as in a settlement.** It's a quarter of
  the amount, rounded up, or what the amount leaves of the price if that's less. It never gets a
  credit refused.
- **Choosing credit costs a passenger nothing.** However much lost time turns up, they're due what a
  refund of the same amount would have left due, or the rest of the price if that's less.
- **A receipt has one case, and an id has one flight.** That's part of the desk's type. Adding a
  purchase whose receipt is already on the desk changes nothing.
- **A record is skipped only if the desk already has it,** on the flight or receipt that it names.
- **A decision that's made by hand touches only its own receipt.** It's recorded as it was given,
  with a credit's bonus and the minutes that the case has lost, and one that's refused changes
  nothing. No other change records a chargeback, and none but a settlement gives money.
- **A decline needs a reason.** "Another reason" needs a note that isn't blank, and "No change"
  needs an earlier decision. A reason that the records contradict can't be given or kept, such as
  "No outage" for someone who lost time.
- **A decline starts only on a reason that the records show,** and never on the advertised gap for a
  passenger who reported a time outside the gaps. For anyone else whose session has a gap and no
  lost time, it does start there.
- **While money is due on a case, every decision on it gives something or has a reason.** "No
  change" needs a note that isn't blank just when something is due.
- **A change never loses a purchase, a letter, a decision or an agent's request,** or anything in a
  history up to its latest decision.
- **Once a case is charged back, nothing more is due, refunded or credited on it.** That decline
  records a chargeback, and no other decision does. No later change to the case removes it. Payments
  that a saved desk already has after a chargeback are kept.
- **The same plan, price and lost time get the same suggestion,** on any two flights. It follows
  the formula above, losing more never gets less, and whoever paid and lost time is suggested
  something. What's due is the suggestion less what's been given before bonuses, and at most the
  rest of the price. It's nothing if the suggestion has been passed or the case was charged back.
- **Confirming an outage opens every claim from that flight, and queues every buyer who paid for
  one of its minutes outside a gap.** Each gains one line of history, and all other cases stay as
  they were. It's refused just when it runs outside the flight or adds no lost minute.
- **Once an outage is withdrawn, cases that were waiting only for it leave the queue.** One of that
  flight's cases stays just if it has an unanswered letter or an agent's request, is waiting for an
  outage that's still on record, or has lost more than it was last decided on. The log alone doesn't
  hold a silent buyer who has had no decision. Nobody joins the queue, and no line of the log goes.
- **A late log reopens just the decided cases that it costs time.** It adds a line to the open ones
  that it costs time, and leaves the rest alone. A late gap changes no case's history.
- **A late purchase is queued just if a confirmed outage covers a minute that it paid for, outside a
  gap.** A new claim opens its own case. Neither changes any other.
- **A change never leaves a case closed on less lost time than the records show.**
- **The queue's list has exactly the open cases.** A case's fellow buyers are exactly those who lost
  one of the same minutes, and the ones offered for queueing are those who paid, lost time and have
  no history.
- **A preview lists just the open cases, and the buyers with no history who are due money.** A case
  is left just if one of the five reasons applies, and for the first that does.
- **A settlement does all that its preview showed, or nothing.** It's refused just if the flight has
  changed or no row is ticked. Otherwise each ticked case gains one decision, for exactly what was
  due, with her choice of refund or credit, her note and the next number. A credit also has the
  bonus that's in its row. No other case changes.
- **A settlement never decides a case that's left for the agent, and never declines anyone.** It
  leaves nothing due on a case that it decides, and only a bonus takes anyone past their suggestion.
  Its "No change" never answers a claim, or keeps a reason that the records contradict.
- **A settlement's record has the preview's counts, a total that's just what was given, and one
  reply for each of its decisions.** No later change alters or drops it. The replies' wording, and
  the file that's made from the record, are only tested.
- **The ledger has as many lines as there are decisions,** and they add up to all the refunds and
  all the credits.
- **No file adds a purchase that's dated more than six hours before takeoff.** A new receipt that's
  dated from then until landing is added. That's in site/src/files/rows.stet, and is about the row
  once it's been read. Reading its date is only tested.
- **The page wipes the desk or withdraws an outage only after a yes in a dialog,** though Undo
  doesn't ask. That's in site/src/app.stet, and rests on Stet's experimental model of a page.

### Where the proofs stop

- Undo, "Empty the desk" and "Restore the sample" replace the whole desk, so the rules about changes
  don't cover them.
- A saved desk is checked as it's read. If a case is over its price, or a receipt or a flight is
  repeated, the page says that it couldn't read the desk and shows the sample. Its histories are
  otherwise taken as they are, so an earlier version's "No change" may have money due and no note,
  and its purchases may have been dated any time before takeoff. Its settlements are taken as they
  are too.
- A version of the page from before settlements drops their records and numbers when it saves, though
  it keeps the decisions. One from before the bonus keeps each whole credit but forgets its bonus,
  which then counts as payment for lost time. So reload any tab that's still open on either.

## What's only tested

- All that the page draws, and that its controls pass the right case, amount, reason and time to
  those rules. That includes that only the agent picks a chargeback, and that the form opens on the
  starting reason and follows it.
- That a settlement's preview draws its rows and counts, and passes on her ticks and the flight as
  it was shown. That its decisions and replies match those that would be made by hand.
- That the form and the preview show the credit that's then given, and that the reply and the
  history name its bonus. That credits in the sample and in an earlier desk have none.
- Reading CSV and times, telling a file's kind, and which flights and gaps are refused.
- The order of the queue, a history and the ledger, each ledger line's details, a flight's totals,
  an outage's preview and the replies.
- Finding possible missing outages.
- That a withdrawn outage leaves the history of a case that stays in the queue for another reason.
- Saving, Undo, and two tabs on one desk. A decision is refused if another tab has changed its case
  or its minutes since they were shown. Browsers have no lock on this storage, so if two tabs save
  within a few milliseconds, one change may be lost.

## Other things that you'd notice

- Times are whole minutes in UTC, and money is US dollars. A row whose times span a day or more is
  refused, and so is a price over $10,000.
- A session starts at the purchase or at takeoff, whichever is later, and ends by landing.
- A purchase that's dated more than six hours before takeoff is refused, and exactly six is fine.
  For a pass that really was bought earlier, give the takeoff time. Such a row is refused even if an
  earlier version loaded it, and that purchase stays on the desk.
- Reports with the same name and seat count as one passenger's. Elsewhere, each purchase counts as a
  buyer.
- A second claim about a purchase reopens its case. A claim with no purchase isn't loaded.
- One claim id may cover two receipts, and is loaded for both. So if a row's receipt is corrected
  and it's loaded again, the first passenger keeps the claim too.
- A file's kind is told from its columns. Others are ignored, but a file that has all the columns of
  two kinds is refused.
- A row that's already loaded is skipped, and a bad one is named by its line, up to 20 a file.
  Broken CSV, such as a comma outside quotes, stops the file there, and the page says so.
- Loaded rows can't be edited, so undo the load. After a reload, neither a row nor a chargeback can
  be corrected, and only emptying the desk removes one.
- There's no backup. The desk is only in this browser, which can lose the last minute of saves if
  it's killed, and only the ledger and settlements' replies can be downloaded. A save that can't be
  read is set aside at the next change, and the page can't bring it back.
- A log that's loaded late reopens the decided cases that it costs time. Silent buyers who were hit
  only by a logged outage are listed, and queued when the agent asks.
- An outage's preview counts a charged-back buyer in what it adds to the suggestions, though nothing
  will be due to them.
- A confirmed outage can be withdrawn. Cases that were waiting only for it leave the queue, and what
  was paid stays paid. The log alone doesn't then hold a silent buyer in the queue. If the log has
  the same minutes by then, a reopened case that lost them stays open, and its history still names
  the withdrawn outage.
- A case that an old version left in the queue for a withdrawn outage waits for "No change", or for
  the next withdrawal on its flight.
- Credit counts at face value from the moment that it's offered.
- Each credit's bonus is rounded up by itself, so several small credits can earn more than one large
  one.
- The browser holds about 25,000 purchases. Past that the page says that it couldn't save, and a
  reload goes back to the last desk that fitted. A settlement keeps its replies, so each case that
  it decides takes about as much room as two more purchases.
- With 300 buyers and five outages, a tick takes about 30 ms and settling under a second. With 5,000
  buyers, settling and drawing the flight again takes about 8 seconds.
- A flight with 300 buyers and 100 outages takes seconds to draw.
- Undo goes back 20 changes, until the page is reloaded or another tab changes the desk.

## The code

In site/src/, rules/ and files/ have no vars or views, state.stet makes every change to the saved
desk, and views/ draws it.

The page uses Stet's look, data_table, range_slider, uploads, undo, icons, avatar, dialog, toasts,
tabs and tooltips. It leaves these:

- **data_table** for the queue and the buyers' lanes, since one is a list of links and the other a
  drawing on a shared time axis. A flight's few settlements are a plain list too.
- **data_table's own selection** in a settlement's preview, since its rows start unticked and any of
  them can be ticked. The preview draws its own boxes in the table's cells.
- **panes,** since the queue gains nothing from more width, and gives way to the case on a phone.
- **zoomable,** since it would scale a timeline's labels too, and a whole flight fits.
- **menus, combobox and shortcuts,** since the few choices fit plain buttons and one select.

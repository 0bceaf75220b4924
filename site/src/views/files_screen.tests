import test_tabs { BrowserTab, css, open_tab }
import ./helpers { confirm_missing_outage, drop, empty_the_desk }

with test_tabs

// The row after the bad ones has a comma outside quotes, which hides the good one that follows.
fn broken_after(bad_rows: Int) -> Text {
  "claim,receipt,received,message\n"
    + "C-1,R-0,2027-01-07 10:00,Down\n".repeat(bad_rows)
    + "C-2,R-5103,2027-01-07 10:00,Slow, then down\n"
    + "C-3,R-5104,2027-01-07 10:00,Down"
}

fn cut_short_at(line: Int) -> Text {
  "The rest wasn't read, because a row has a different number of cells than the header, on line {line}."
}

fn emptied() -> BrowserTab {
  tab = open_tab("/files")
  empty_the_desk(tab)
  tab
}

test "the sample files can be downloaded, and dropped on an empty desk in any order" {
  tab = emptied()
  for kind in Kind.all { tab.click("Download the sample {kind.name}") }
  for file in tab.downloads() { tab.add_file(file.name, "text/csv", file.body) }
  tab.drop_files(css(".drop-zone"), [
    "claims.csv", "outages.csv", "purchases.csv", "flights.csv", "gaps.csv",
  ])
  expect tab.texts(css(".loaded")) == [5, 4, 8, 32, 13].map(it => "{it} loaded")
  tab.click("Queue")
  expect tab.is_visible("Open (12)")
}

test "each kind of file is listed with the columns that it needs" {
  expect open_tab("/files").texts(css(".kinds code")) == [
    "flight, number, origin, destination, takeoff, landing",
    "flight, from, to, area",
    "flight, from, to, cause",
    "receipt, flight, passenger, seat, plan, price, bought",
    "claim, receipt, received, message",
  ]
}

test "loading the claims again reopens nothing" {
  tab = open_tab("/files")
  drop(tab, "again.csv", sample.sheet(:claims).text)
  expect tab.texts(css(".reports b")) == ["again.csv: 0 added, 13 already loaded"]
  expect tab.is_disabled("Undo")
}

test "a late log reopens the claim that it changes, and its bad row is named" {
  tab = open_tab("/files")
  log = """
    flight,from,to,cause
    ZQ512-0102,2027-01-02 22:00,2027-01-02 23:00,Antenna fault
    ZQ9,2027-01-02 22:00,2027-01-02 23:00,Antenna fault
    """

  drop(tab, "late.csv", log)
  expect tab.texts(css(".reports p")) == ["Line 3: there's no flight ZQ9."]
  tab.visit("/claims/R-5102")
  expect tab.is_visible("Pay $4.75")
  expect tab.texts(css(".entry strong")).last() == "Leilani Kealoha"
}

test "a late purchase is queued if a confirmed outage hit it, and not if only the log did" {
  tab = open_tab("/")
  confirm_missing_outage(tab)
  tab.click("Files")
  purchases = """
    receipt,flight,passenger,seat,plan,price,bought
    R-1012,ZQ104-0104,Ada Byrne,1A,hour,8.00,2027-01-05 03:10
    R-1013,ZQ104-0104,Ben Cole,1B,hour,8.00,2027-01-04 23:50
    """

  drop(tab, "late.csv", purchases)
  expect tab.texts(css(".reports b")) == ["late.csv: 2 added, 0 already loaded"]
  tab.visit("/claims/R-1012")
  expect tab.is_visible("Pay $4.00") and tab.is_visible("Open (16)")
}

test "a purchase that's dated over six hours before takeoff is named, and the rest load" {
  set_time_limit(120s)
  tab = open_tab("/files")
  purchases = """
    receipt,flight,passenger,seat,plan,price,bought
    R-1101,ZQ104-0104,Ada Boyle,20C,hour,8.00,2027-01-04 00:00
    R-1102,ZQ104-0104,Ben Cole,21C,flight,24.00,2027-01-04 16:30
    R-1103,ZQ104-0104,Cy Dunn,22C,flight,24.00,2027-01-04 16:29
    R-1104,ZQ104-0104,Di Eng,23C,hour,8.00,2027-01-05 00:00
    """

  drop(tab, "early.csv", purchases)
  expect tab.texts(css(".reports b")) == ["early.csv: 2 added, 0 already loaded"]
  why = "that's more than 6 hours before takeoff, so check the date, "
    + "or give the takeoff time if the pass really was bought in advance"
  expect tab.texts(css(".reports p")) == ["Line 2: {why}.", "Line 4: {why}."]

  for (receipt, lost, suggested) in [("R-1102", "85 min", "$8.50"), ("R-1104", "50 min", "$6.67")] {
    tab.visit("/claims/{receipt}")
    expect tab.texts(css(".minutes dd")).last() == lost
    expect tab.texts(css(".suggested")) == [suggested]
  }
}

test "a time may have seconds, which are dropped" {
  tab = open_tab("/files")
  purchases = """
    receipt,flight,passenger,seat,plan,price,bought
    R-1021,ZQ104-0104,Bo Lee,2B,hour,8.00,2027-01-04 23:10:59
    R-1021,ZQ104-0104,Bo Lee,2B,hour,8.00,2027-01-04 23:10
    R-1021,ZQ104-0104,Bo Lee,2B,hour,8.00,2027-01-04 23:10:61
    """

  drop(tab, "seconds.csv", purchases)
  expect tab.texts(css(".reports b, .reports p")) == [
    "seconds.csv: 1 added, 1 already loaded",
    "Line 4: bought must be a time such as 2027-01-04 22:30.",
  ]

  tab.visit("/claims/R-1021")
  expect tab.has_text(css(".case-file"), "23:10–00:10")
  expect tab.texts(css(".minutes dd")).last() == "30 min"
  expect tab.texts(css(".suggested")) == ["$4.00"]
}

test "each bad row is named or counted, and the agent is always told if the rest wasn't read" {
  set_time_limit(120s)
  bad_rows = each(0, 19, 20, 21, 45)
  tab = open_tab("/files")
  drop(tab, "claims.csv", broken_after(bad_rows))

  var expected = List.filled_by(min(bad_rows, 20), i => "Line {i + 2}: there's no purchase R-0.")
  if bad_rows > 20 { expected.push("And {bad_rows - 20} more.") }
  expected.push(cut_short_at(bad_rows + 2))
  expect tab.texts(css(".reports .warning p")) == expected
}

test "a file with the newest claim first doesn't cost a passenger their place" {
  tab = open_tab("/files")
  claims = """
    claim,receipt,received,message
    C-2,R-5103,2027-01-07 10:00,I'm still waiting.
    C-1,R-5103,2027-01-03 10:00,It was down.
    """

  drop(tab, "claims.csv", claims)
  tab.visit("/claims/R-5103")
  expect tab.texts(css(".entry strong")).first() == "Owen Pritchard"
  expect tab.texts(css("blockquote p")) == ["“I'm still waiting.”"]
}

test "a file that isn't text gets advice" {
  tab = open_tab("/files")
  drop(tab, "claims.xlsx", [0x50, 0x4b, 0xff, 0xfe])
  expect tab.texts(css(".reports p")) == ["Save it as CSV in UTF-8, and try again."]
}

test "an empty desk stays empty, says what to do, and can have the sample back" {
  tab = emptied()
  tab.visit("/flights")
  expect tab.is_visible("No flights are loaded.")
  tab.click("Queue")
  tab.click("Load claims")
  tab.click("Restore the sample")
  tab.click("Restore")
  tab.click("Queue")
  expect tab.is_visible("Open (9)")
}

test "an emptied desk is filled a file at a time, and its one claim is paid" {
  tab = emptied()
  tab.click("Ledger")
  expect tab.is_visible("Nothing has been decided yet.") and tab.is_disabled("Download all as CSV")

  tab.click("Files")
  flights = """
    flight,number,origin,destination,takeoff,landing
    F-1,ZQ 1,JFK,LHR,2027-01-04 22:00,2027-01-05 04:00
    """

  drop(tab, "flights.csv", flights)
  tab.visit("/flights/F-1")
  expect tab.is_visible("No purchases are loaded for this flight.")

  tab.click("Files")
  for (header, row) in [
    ("flight,from,to,cause", "F-1,2027-01-04 23:30,2027-01-05 00:30,Modem reset"),
    (
      "receipt,flight,passenger,seat,plan,price,bought",
      "R-1,F-1,Ann Lee,2A,hour,8.00,2027-01-04 23:10",
    ),
    ("claim,receipt,received,message", "C-1,R-1,2027-01-06 09:00,It was down."),
  ] {
    drop(tab, "file.csv", "{header}\n{row}")
  }

  tab.click("Queue")
  expect tab.texts(css(".minutes dd")) == ["60 min", "20 min", "0 min", "40 min"]
  expect tab.texts(css(".suggested")) == ["$5.34"]
  tab.click("Pay $5.34")
  expect tab.texts(css("[aria-label=Outcome] .end:not(button)")) == ["The queue is clear"]
  expect not tab.is_visible("Next case")
}

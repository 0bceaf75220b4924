import json
import test_tabs { BrowserTab, css, open_blank_tab, open_tab, wait }
import ../rules/case { Purchase }
import ../rules/desk { Desk }
import ../rules/fixtures { empty_flight, purchase, span }
import ./helpers {
  blank_tab_with, charge_back, confirm_missing_outage, drop, ledger_totals, open_saved,
}

with test_tabs

const disputed = "Left for you It reports over 10 minutes that the records call usable."
const refused = "This flight was changed in another tab, so nothing was done."

fn preview(tab: BrowserTab, flight_id: Str) {
  tab.visit("/flights/{flight_id}")
  tab.click("Settle this flight")
}

fn previewing(flight_id: Str) -> BrowserTab {
  tab = open_tab("/flights/{flight_id}")
  tab.click("Settle this flight")
  tab
}

fn previewing_nine() -> BrowserTab {
  tab = open_tab("/files")
  confirm_missing_outage(tab)
  tab.click("Settle this flight")
  tab
}

fn listed(tab: BrowserTab) -> List<Text> { tab.texts(css("tbody tr")) }

fn counts(tab: BrowserTab) -> Text { tab.texts(css(".counts"))[0] }

test "nine cases are settled by one press, and reopened by one Undo" {
  tab = previewing_nine()
  before = tab.stored(:local, "desk")
  expect listed(tab) == [
    "Amara Okafor R-1001 140 $14.00 To pay",
    "Tomas Lindqvist R-1002 140 $5.50 To pay",
    "Priya Raman R-1003 50 $6.67 To pay",
    "Daniel Whitfield R-1004 70 $5.84 To pay",
    "Mei Tanaka R-1005 55 $7.34 To pay",
    "Gabriel Costa R-1006 140 $14.00 To pay",
    "Noor Haddad R-1007 140 $2.34 To pay",
    "Jonas Weber R-1009 55 $4.59 To pay",
    "Sofia Marchetti R-1010 20 $2.67 To pay",
  ]
  expect counts(tab) == "$62.95 in all 9 paid, 0 closed, 0 left"
  tab.click("Settle 9 cases")
  expect tab.is_visible("Settled as S-1.") and tab.texts(css("h1")) == ["ZQ 104"]

  tab.click("Settle this flight")
  expect listed(tab) == [] and tab.has_text(css("main"), "There's nothing to settle.")
  expect ledger_totals(tab) == ["13", "$71.45", "$3.00"]
  tab.click("Undo")
  expect ledger_totals(tab) == ["4", "$8.50", "$3.00"] and tab.stored(:local, "desk") == before
}

test "before the outage is confirmed, those who reported it are left" {
  expect listed(previewing("ZQ104-0104")) == [
    "Amara Okafor R-1001 85 $8.50 {disputed}",
    "Daniel Whitfield R-1004 15 $1.25 {disputed}",
    "Mei Tanaka R-1005 55 $7.34 To pay",
    "Gabriel Costa R-1006 85 $8.50 To pay",
    "Noor Haddad R-1007 85 $1.42 To pay",
  ]
}

test "she chooses credit and unticks a buyer, who stays as they were" {
  tab = previewing("ZQ881-0103")
  expect listed(tab)[1]
    == "Claire Dubois R-8802 70 $2.84 Left for you Its last decision left money due."
  expect tab.is_disabled("Settle R-8802, Claire Dubois")
    and not tab.is_checked("Settle R-8802, Claire Dubois")
  expect counts(tab) == "$74.34 in all 5 paid, 0 closed, 1 left"
  tab.click("Credit")
  tab.click("Settle R-8803, Marcus Bell")
  tab.type("Note for all the replies", " Sorry about your flight. ")
  expect listed(tab)[2] == "Marcus Bell R-8803 255 $29.00 Stays as it is"
  expect counts(tab) == "$48.43 in all 4 paid, 0 closed, 1 left, 1 unticked"
  expect tab.stored(:local, "desk") is none

  tab.click("Settle 4 cases")
  expect tab.texts(css(".buyer .badge")) == [
    "Credited $29.00", "Wrote again", "No claim", "Credited $5.00", "Credited $4.00", "No claim",
    "Credited $10.43",
  ]
  expect ledger_totals(tab) == ["8", "$8.50", "$51.43"]
  for (receipt, bonus) in [
    ("R-8801", ""),
    ("R-8804", ", which includes a $1.00 bonus"),
    ("R-8805", ""),
    ("R-8807", ", which includes a $2.09 bonus"),
  ] {
    tab.visit("/claims/{receipt}")
    expect tab.texts(css(".letter"))[0].ends_with("another flight{bonus}. Sorry about your flight.")
  }
}

test "a search hides rows, and changes no tick" {
  tab = previewing("ZQ881-0103")
  tab.type(css("input[type=search]"), "Marcus")
  wait(1s)
  expect listed(tab) == ["Marcus Bell R-8803 255 $29.00 To pay"]
  expect counts(tab) == "$74.34 in all 5 paid, 0 closed, 1 left"

  tab.click("Settle R-8803, Marcus Bell")
  tab.click("Settle 4 cases")
  expect tab.texts(css(".settlements b")) == ["S-1, $45.34 in all"]
  expect tab.texts(css(".settlements small"))[0].ends_with("4 paid, 0 closed, 1 left, 1 unticked")
}

test "a buyer who may deserve the whole price is left, though they never wrote" {
  whole = "Left for you No minute was usable, so consider the whole price."
  expect listed(previewing("ZQ37-0105")) == [
    "Rosa Delgado R-3701 130 $6.50 {whole}",
    "Henry Abbott R-3702 60 $8.00 To pay",
    "Tasha Greene R-3703 60 $8.00 To pay",
    "Emil Kowalski R-3704 120 $2.00 {whole}",
  ]
}

test "with every case left, there's nothing to confirm" {
  tab = previewing("ZQ512-0102")
  expect listed(tab) == [
    "Walter Brandt R-5101 0 $0.00 Left for you Nothing is due, and it needs an answer from you.",
  ]
  expect counts(tab) == "$0.00 in all 0 paid, 0 closed, 1 left"
  expect tab.count(css("form button")) == 0
}

test "a report that runs 10 minutes past the records is paid, and one that runs 11 is left" {
  tab = open_tab("/files")
  claims = """
    claim,receipt,received,down_from,down_to,message
    C-301,R-2603,2027-01-07 10:00,2027-01-06 03:05,2027-01-06 03:35,It was down.
    C-302,R-2604,2027-01-07 10:00,2027-01-06 03:05,2027-01-06 03:36,It was down.
    """

  drop(tab, "claims.csv", claims)
  preview(tab, "ZQ260-0106")
  expect listed(tab) == [
    "Beatriz Nogueira R-2601 20 $2.00 {disputed}",
    "Samuel Ortiz R-2602 0 $0.00 {disputed}",
    "Lucia Ferreira R-2603 20 $2.00 To pay",
    "Andre Baptiste R-2604 20 $2.67 {disputed}",
  ]
  tab.click("Settle 1 case")
  expect ledger_totals(tab) == ["5", "$10.50", "$3.00"]
}

test "a chargeback is closed, and a case that she reopened is left" {
  tab = open_blank_tab()
  charge_back(tab, "R-1001")
  tab.visit("/claims/R-1005")
  tab.click("Pay $7.34")
  tab.click("Reopen")
  confirm_missing_outage(tab)
  tab.click("Settle this flight")
  expect listed(tab)[0] == "Amara Okafor R-1001 140 $0.00 To close with “No change”"
  expect listed(tab)[4] == "Mei Tanaka R-1005 55 $0.00 Left for you You reopened it."
  expect counts(tab) == "$41.61 in all 7 paid, 1 closed, 1 left"
  tab.click("Settle 8 cases")
  expect ledger_totals(tab) == ["14", "$57.45", "$3.00"]
}

test "a preview that another tab has overtaken does nothing, whether or not this one has heard" {
  set_time_limit(120s)
  tab = previewing_nine()
  other = blank_tab_with(tab.stored(:local, "desk"), browser: "other")
  other.visit("/claims/R-1006")
  other.click("Pay $14.00")
  tab.store(:local, "desk", other.stored(:local, "desk"), is_heard: each(true, false))
  for _ in 0..2 { tab.click("Settle 9 cases") }

  expect tab.has_text(css(".toasts"), refused)
  expect tab.stored(:local, "desk") == other.stored(:local, "desk")
  tab.click("Show a fresh preview")
  expect counts(tab) == "$48.95 in all 8 paid, 0 closed, 0 left"
  tab.click("Settle 8 cases")
  expect ledger_totals(tab) == ["13", "$71.45", "$3.00"]
}

test "two tabs can each settle a flight, but not the same one" {
  (first, second) = (previewing("ZQ881-0103"), previewing("ZQ881-0103"))
  third = previewing("ZQ37-0105")
  first.click("Settle 5 cases")
  second.click("Settle 5 cases")
  third.click("Settle 2 cases")
  expect second.is_visible(refused) and third.is_visible("Settled as S-2.")
  expect ledger_totals(first) == ["11", "$98.84", "$3.00"]
}

test "the preview follows her own Undo" {
  tab = previewing_nine()
  tab.click("Undo")
  expect counts(tab) == "$17.26 in all 3 paid, 0 closed, 2 left"
  expect not tab.is_visible("Show a fresh preview")
}

test "her choices last while she looks at a case, and a new preview starts afresh" {
  tab = previewing("ZQ37-0105")
  tab.click("Settle R-3702, Henry Abbott")
  tab.click("Credit")
  tab.click("Tasha Greene")
  expect tab.texts(css("h1")) == ["Tasha Greene"]
  tab.back()
  expect counts(tab) == "$8.00 in all 1 paid, 0 closed, 2 left, 1 unticked"
  expect tab.attribute("Credit", "aria-pressed") == "true"

  tab.click("Back to the flight")
  tab.click("Settle this flight")
  expect counts(tab) == "$16.00 in all 2 paid, 0 closed, 2 left"
  expect tab.attribute("Refund", "aria-pressed") == "true"
}

test "the keyboard ticks and confirms, but not with no row ticked" {
  (henry, tasha) = ("Settle R-3702, Henry Abbott", "Settle R-3703, Tasha Greene")
  tab = previewing("ZQ37-0105")
  expect tab.is_focused(css("h1", text: "Settle ZQ 37"))
  tab.press_in(henry, "space")
  expect tab.is_focused(henry)
  for key in ["tab", "tab", "space"] { tab.press(key) }

  expect tab.is_focused(tasha) and tab.is_disabled("Tick a case to settle")
  tab.press_in("Note for all the replies", "enter")
  expect tab.stored(:local, "desk") is none
  tab.press_in(tasha, "space")
  tab.press_in("Note for all the replies", "enter")
  expect tab.is_focused(css("h1", text: "ZQ 37"))
  expect ledger_totals(tab) == ["5", "$16.50", "$3.00"]
}

test "a double click settles once, and doesn't blame another tab" {
  tab = open_tab("/flights/ZQ37-0105/settle")
  tab.resize(1440, 1000)
  tab.point_at("Settle 2 cases", 10.0, 10.0)
  for _ in 0..2 {
    tab.pointer_down()
    tab.pointer_up()
  }

  expect tab.is_visible("Settled as S-1.") and not tab.is_visible(refused)
  expect ledger_totals(tab) == ["6", "$24.50", "$3.00"]
}

test "300 buyers fit a phone, and those on other pages keep their ticks and are settled too" {
  set_time_limit(120s)
  id = "ZQ 1/4#?"
  var desk = Desk()
  _ = desk.add_flight(empty_flight(id: id))
  for n in 0..5 {
    _ = desk.add_outage(id, span(n * 100, n * 100 + 10), "Modem reset", 0)
  }

  for n in 100..400 {
    _ = desk.add_purchase(
      id,
      Purchase { ..purchase("R-{n}", span(0, 600)), passenger: "W".repeat(60) },
      0,
    )
  }

  tab = open_saved(json.encode(desk), "/flights")
  tab.resize(360, 800)
  tab.click(css(".flight"))
  tab.click("Settle this flight")
  expect not tab.overflows_horizontally(css("html"))
  tab.click(css("tbody tr:first-child input"))
  tab.click("Next page")
  tab.click(css("tbody tr:first-child input"))
  expect counts(tab) == "$1490.00 in all 298 paid, 0 closed, 0 left, 2 unticked"
  tab.click("Settle 298 cases")
  expect tab.texts(css(".settlements b")) == ["S-1, $1490.00 in all"]
  expect not tab.overflows_horizontally(css("html"))
  expect tab.texts(css(".buyer .badge")).count(it => it == "Refunded $5.00") == 298
}

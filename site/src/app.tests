import test_tabs { css, open_tab }
import ./views/helpers { ledger_totals }

with test_tabs

const screens: List<Text> = [
  "/", "/claims/R-8802", "/flights", "/flights/ZQ104-0104?from=02:45&to=03:40", "/ledger", "/files",
  "/flights/ZQ104-0104/settle",
]

const unreadable = "The saved desk couldn't be read, so this is the sample."

test "an address that leads nowhere says so" {
  expect open_tab("/nowhere").is_visible("There's no such page")
  expect open_tab("/flights/ZQ0/settle").is_visible("There's no such flight")
  expect open_tab("/claims/R-0").is_visible("There's no such purchase")
}

test "every screen fits a phone" {
  set_time_limit(120s)
  tab = open_tab("/")
  tab.resize(360, 800)
  for address in screens {
    tab.visit(address)
    expect not tab.overflows_horizontally(css("html"))
    if tab.count(css(".chosen-case")) > 0 { expect not tab.overflows_horizontally(css("article")) }
  }
}

test "a saved desk that breaks the price rule isn't used, and the agent is told" {
  tab = open_tab("/claims/R-1005")
  tab.click("Pay $7.34")
  tab.store(:local, "desk", (tab.stored(:local, "desk") else "").replace("7.34", "8.01"))
  tab.reload()
  expect tab.is_visible(unreadable)
}

test "no screen passes the sample off as the agent's own desk" {
  set_time_limit(120s)
  tab = open_tab("/")
  tab.resize(each(1440, 360), 800)
  expect not tab.is_visible(unreadable)
  tab.store(:local, "desk", "cut short")
  for address in screens {
    tab.visit(address)
    expect tab.is_visible(unreadable)
  }
}

test "whatever has a tooltip takes the focus, unless its row links to the same facts" {
  set_time_limit(120s)
  tab = open_tab("/")
  expect tab.count(css(".bar[data-tip]")) > 0
  for address in screens {
    tab.visit(address)
    expect tab.texts(css("[data-tip]:not(button, [tabindex='0'], .buyer *, a *)")) == []
  }
}

test "a double click pays once" {
  tab = open_tab("/")
  tab.resize(1440, 1000)
  tab.point_at("Pay $8.50", 10.0, 10.0)
  for _ in 0..2 {
    tab.pointer_down()
    tab.pointer_up()
  }

  expect ledger_totals(tab) == ["5", "$17.00", "$3.00"]
}

test "random use doesn't break the page" {
  set_time_limit(120s)
  open_tab(each("/", "/flights/ZQ104-0104?from=02:45&to=03:40")).run_random_steps(60)
}

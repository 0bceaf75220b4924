import test_tabs { css, open_tab }

with test_tabs

test "an address that leads nowhere says so" {
  expect open_tab("/nowhere").is_visible("There's no such page")
  expect open_tab("/claims/R-0").is_visible("There's no such purchase")
}

test "every screen fits a phone" {
  set_time_limit(120s)
  tab = open_tab("/")
  tab.resize(360, 800)
  for address in [
    "/", "/claims/R-8802", "/flights", "/flights/ZQ104-0104?from=02:45&to=03:40", "/ledger",
    "/files",
  ] {
    tab.visit(address)
    expect not tab.overflows_horizontally(css("html"))
    if tab.count(css(".chosen-case")) > 0 { expect not tab.overflows_horizontally(css("article")) }
  }
}

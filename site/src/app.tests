import test_tabs { open_tab }

with test_tabs

test "an address that leads nowhere says so" {
  expect open_tab("/nowhere").is_visible("There's no such page")
  expect open_tab("/claims/R-0").is_visible("There's no such purchase")
}

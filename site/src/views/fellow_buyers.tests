import test_tabs { css, open_tab }

with test_tabs

test "a case lists those who lost the same minutes, and not those who lost others" {
  tab = open_tab("/claims/R-1005")
  expect tab.is_visible("4 other buyers lost the same service")
  expect tab.texts(css(".buyer a"))
    == ["Amara Okafor", "Tomas Lindqvist", "Gabriel Costa", "Noor Haddad"]
  tab.click("Queue 2 buyers who never complained")
  expect tab.is_visible("Queued 2 buyers.")
  expect tab.texts(css(".entry:has(.found) strong")) == ["Gabriel Costa", "Noor Haddad"]
  expect tab.texts(css(".entry:has(.found) .due")) == ["$8.50", "$1.42"]
}

test "a flight queues just the silent buyers who lost time" {
  tab = open_tab("/flights/ZQ881-0103")
  tab.click("Queue 4 buyers who never complained")
  expect tab.texts(css(".buyer:has(.quiet) a")) == ["Ingrid Solheim"]
}

test "one buyer can be queued, paid in full and reopened, and then gets no more" {
  tab = open_tab("/claims/R-3702")
  tab.click("Put in the queue")
  tab.click("Pay $8.00")
  tab.click("Reopen")
  tab.click("Credit")
  tab.type("Amount in dollars", "0.01")
  expect tab.is_visible("The whole price has already been given back.")
  expect tab.is_disabled("Offer $0.01 credit")
}

test "sharing only usable minutes doesn't make a fellow buyer" {
  expect open_tab("/claims/R-1004").texts(css(".buyer a"))
    == ["Amara Okafor", "Tomas Lindqvist", "Gabriel Costa", "Noor Haddad"]
}

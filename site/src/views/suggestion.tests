import test_tabs { css, open_tab }

with test_tabs

test "the suggestion shows its working, and what's been given toward it" {
  tab = open_tab("/claims/R-8802")
  expect tab.texts(css(".suggested")) == ["$5.84"]
  expect tab.texts(css(".working"))
    == ["70/180 of $15.00. A 3-hour pass is refunded in full once 180 minutes are lost."]
  expect tab.texts(css(".shares li"))
    == ["Credited $3.00", "Suggested, not given $2.84", "Rest of the price $9.16"]
}

test "the same plan, price and loss get one suggestion, whether paid, waiting or silent" {
  tab = open_tab("/claims/{each("R-1001", "R-1002", "R-1006")}")
  expect tab.texts(css(".suggested")) == ["$8.50"]
}

test "the agent is told when a session had nothing usable, but isn't refunded in full" {
  warning = "Not one minute was usable. Consider giving back the whole price."
  expect open_tab("/claims/R-3701").is_visible(warning)
  expect not open_tab("/claims/R-3702").is_visible(warning)
}

test "the working says when the whole price is lost, and when nothing is" {
  (receipt, suggested, working) = each(
    ("R-8801", "$29.00", "A flight pass is refunded in full once 240 minutes are lost."),
    ("R-2602", "$0.00", "The records show no lost minutes in this session."),
  )

  tab = open_tab("/claims/{receipt}")
  expect tab.texts(css(".suggested, .working")) == [suggested, working]
}

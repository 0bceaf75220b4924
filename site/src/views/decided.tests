import test_tabs { css, open_tab }

with test_tabs

test "the reply to a top-up gives the minutes, the payment and the total" {
  tab = open_tab("/claims/R-8802")
  tab.type("Note to the passenger", "You were right.")
  tab.click("Pay $2.84")
  expect tab.is_focused("Next case")
  tab.click("Copy reply")
  expect tab.copied()
    == "Dear Claire Dubois,\n"
      + "Thank you for writing about the internet on flight ZQ 881 from SFO to NRT. "
      + "We're sorry that you lost 70 minutes, and have refunded $2.84 to your card. "
      + "In all, you've had $5.84 back of the $15.00 that you paid. You were right."
}

test "the reply to a decline gives the reason" {
  tab = open_tab("/claims/R-5101")
  tab.click("Decline and close")
  expect tab.has_text(
    css(".letter"),
    "We can't offer a refund. The break in service was a coverage gap",
  )
}

test "the history has every claim and decision, with the latest first" {
  tab = open_tab("/claims/R-8802")
  expect tab.texts(css(".history b"))
    == ["Claim C-211 received", "Credited $3.00", "Claim C-202 received"]
  expect tab.texts(css(".history small")) == ["Jan 6, 10:05", "Jan 4, 14:20", "Jan 4, 09:30"]
  expect tab.texts(css(".history p"))[1] == "70 min lost on record."
}

test "the reply to a credit doesn't call it a refund" {
  tab = open_tab("/")
  tab.click("Credit")
  tab.click("Offer $10.63 credit")
  expect tab.has_text(css(".letter"), "85 minutes, and are offering you $10.63 in credit")
}

import test_tabs { BrowserTab, css, open_tab }
import ../page_tests/driving { go_to, move, moving_serials, serial_on, tire, wheel }

with test_tabs

fn card_for_a_trade() -> BrowserTab {
  tab = open_tab("/")
  tab.drag(tire("M6E2890"), wheel(2, 4))
  expect tab.is_visible("2 to move")
  go_to(tab, "Job card")
  tab
}

test "a trade between two trucks is written out in order" {
  tab = card_for_a_trade()
  expect tab.texts(css(".job-card :is(h3, .order, .note, .stands)")) == [
    "HT-103",
    "Remove M6E2890 from position 3, left rear outer",
    "Keep it for HT-102 position 4, in step 3.",
    "Leave HT-103 on stands until step 4.",
    "HT-102",
    "Remove M6A2402 from position 4, left rear inner",
    "Keep it for HT-103 position 3, in step 4. The outer tire M6E2875 comes off for access, and goes back on.",
    "Fit M6E2890 to position 4, left rear inner",
    "It comes off HT-103 position 3, in step 1. The outer tire M6E2875 comes off for access, and goes back on.",
    "HT-103",
    "Fit M6A2402 to position 3, left rear outer",
    "It comes off HT-102 position 4, in step 2.",
  ]
  expect tab.texts(css(".leftovers li")) == ["HT-103 · Position 2: repaired tire on the front"]
}

test "a fitting can't be signed off before its removals" {
  tab = card_for_a_trade()
  expect tab.texts(css(".line button")) == ["Sign off", "Sign off", "Waiting", "Waiting"]
  tab.click("Sign off step 2")
  expect tab.is_disabled("Sign off step 3") and tab.is_disabled("Sign off step 4")
  expect tab.is_visible("Mar 1, 2027 · 1 of 4 steps done")
    and tab.texts(css(".steps-left")) == ["3"]
  for number in [1, 4, 3] { tab.click("Sign off step {number}") }
  tab.click("Close the card")
  tab.click("Go to the board")
  expect serial_on(tab, 2, 4) == "M6E2890" and moving_serials(tab).is_empty()
}

test "signing off the whole card makes the plan the fact" {
  tab = card_for_a_trade()
  tab.click("Sign off all")
  expect tab.count(css(".is-done")) == 4
  go_to(tab, "Board")
  expect serial_on(tab, 3, 3) == "M6A2402" and tab.is_disabled("Clear plan")
}

test "clearing a plan doesn't put back a tire that has really come off" {
  tab = card_for_a_trade()
  tab.click("Sign off step 1")
  go_to(tab, "Board")
  tab.click("Clear plan")
  expect serial_on(tab, 3, 3) == "" and serial_on(tab, 2, 4) == "M6A2402"
  expect tab.has_text(css("#rack"), "M6E2890")
}

test "a card that's partly signed off starts over when another tab changes the plan" {
  bay = card_for_a_trade()
  bay.click("Sign off step 1")
  move(open_tab("/"), "M6E2890", 3, 3)
  expect bay.texts(css(".job-card :is(h3, .order, .note)"))
    == ["HT-103", "Fit M6E2890 to position 3, left rear outer", "Fetch it from the spare rack."]
  expect bay.texts(css(".line button")) == ["Sign off"]
}

test "an outer tire that was signed off early is named as being in the inner one's way" {
  tab = open_tab("/")
  move(tab, "K6C1730", 1, 4)
  go_to(tab, "Job card")
  for number in [1, 2, 4] { tab.click("Sign off step {number}") }
  expect tab.texts(css(".line:not(.is-done) :is(.order, .note)")) == [
    "Fit K6C1730 to position 4, left rear inner",
    "It comes off HT-101 position 3, in step 1. The outer tire K6C1752 comes off for access, and goes back on.",
  ]
}

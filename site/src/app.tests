import test_tabs { css, open_tab }

with test_tabs

test "the made-up consultation opposes by submissions, and supports by distinct texts" {
  tab = open_tab("/")
  expect tab.texts(css(".voice .total"))
    == ["3,060 submissions", "2,385 people", "1,083 distinct texts"]
  expect tab.texts(css(".shares span"))
    == ["34% support", "59% oppose", "42% support", "49% oppose", "55% support", "29% oppose"]
  tab.click("Count people")
  expect tab.texts(css("[data-chart=stance] .count")) == ["995", "205", "25", "1,160"]
  tab.click(css(".bar-row .label", text: "Oppose"))
  expect tab.texts(css(".filter-bar [role=status]")) == ["Counting 1,160 of 2,385 people"]
}

test "a campaign's disc shrinks to its distinct texts, and pressing it filters the rest" {
  tab = open_tab("/")
  expect tab.texts(css(".disc .count")) == ["1,086", "409", "349", "230", "119", "95", "57", "715"]
  tab.click("Count distinct texts")
  expect tab.texts(css(".disc .count")) == ["52", "37", "140", "56", "34", "43", "6", "715"]
  tab.click("Campaign 3")
  expect tab.texts(css("[data-chart=stance] .count")) == ["140", "0", "0", "0"]
}

import test_tabs { css, open_tab }
import ../kit/steps { start_ending }

with test_tabs

test "contracts can be searched and opened, and each has its own marks" {
  tab = open_tab("/")
  tab.click("Timeline")
  expect tab.count(css("tbody tr")) == 10
  tab.type("Search contracts", "harbor")
  expect tab.texts(css("tbody .lines")) == [
    "Longitude → Harbor Review Non-exclusive, own use only",
    "United States English · Web",
    "1 Jul 2027 – 30 Jun 2029 2027 2028 2029",
  ]

  // 2029 starts 731 days into 1,096, and the grant overreaches for 181.
  expect tab.count(css("tbody .mark")) == 1
  expect tab.count(css("tbody .mark[style*='left: 66.7%'][style*='width: 16.51%']")) == 1
  tab.click("Longitude → Harbor Review")
  expect tab.is_visible("Contract #7")
}

test "the bar of a contract that was ended stops there" {
  tab = open_tab("/")
  start_ending(tab, "Contract 1", "2028-01-01")
  tab.click("End contract")
  tab.click("Timeline")
  expect tab.count(css("tbody tr:first-child i.term[style*='width: 33.3%']")) == 1
}

import test_tabs { css, open_tab }
import ../steps { listed }

with test_tabs

test "a party holds only the part of its contract that its seller had" {
  tab = open_tab("/")
  tab.click("Boussole")
  expect listed(tab) == [
    "Exclusive, own use only",
    "France, Belgium, Switzerland French · Print, Web 1 Mar 2027 – 30 Jun 2028 (488 days)",
  ]
  expect tab.texts(css(".tile.full")) == ["FR", "BE", "CH"]
  expect tab.texts(css(".label:not(.dim) .tag")) == ["#1", "#5"]
}

test "what was sold twice is disputed, and the rest is not" {
  tab = open_tab("/")
  tab.click("Alpenblick")
  expect listed(tab) == [
    "Exclusive, own use only",
    "Austria, Switzerland German · Print 1 Jan 2028 – 31 Mar 2028 (91 days)",
    "Disputed by someone else's exclusive",
    "Austria, Switzerland German · Print 1 Oct 2027 – 31 Dec 2027 (92 days)",
  ]
  expect tab.texts(css(".tile.disputed")) == ["AT", "CH"]
}

test "a buyer of something that couldn't be passed on holds nothing" {
  tab = open_tab("/")
  tab.click("Tagblatt")
  expect tab.is_visible("No rights reach Tagblatt.") and listed(tab).is_empty()
}

test "a tile narrows the list to its territory" {
  tab = open_tab("/")
  tab.click("Ingrid Solheim")
  tab.click("Brazil")
  expect listed(tab) == ["Owned outright", "Brazil All languages · All formats At any time"]
  tab.type("Party", "Kaze Shobo")
  expect listed(tab) == [
    "Non-exclusive, own use only",
    "Japan Japanese · Print, Web 1 Jan 2027 – 31 Dec 2028 (731 days)",
    "Japan Japanese · Print 1 Jan 2029 – 31 Dec 2029 (365 days)",
  ]
}

test "an owner that has sold everything holds what was granted back to it" {
  tab = open_tab("/")
  tab.type("Work", "A City That Plans in Centuries")
  tab.click("Longitude")
  expect tab.texts(css(".granted_back h3, .granted_back li")) == [
    "Sold exclusively, and granted back",
    "United Kingdom, Ireland English · All formats 1 Jan 2027 – 31 Dec 2031 (1,826 days)",
  ]
}

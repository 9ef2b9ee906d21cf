import test_tabs { css, open_tab }
import ../kit/steps { findings, open_work, start_ending }
import ../kit/works { sale, short_photographs, two_owners }
import ../rules/contract { to_use }

with test_tabs

test "ending a contract takes only what has no other route, as its preview says" {
  tab = open_tab("/")
  start_ending(tab, "Contract 2", "2028-01-01")
  expect findings(tab, within: "dialog") == [
    "Northlight Agency loses",
    "Asia, Oceania All languages · Print, Web 1 Jan 2028 – 31 Dec 2028 (366 days)",
    "Kaze Shobo loses",
    "Japan Japanese · Web 1 Jan 2028 – 31 Dec 2028 (366 days)",
    "Kaze Shobo keeps these by another route",
    "Japan Japanese · Print 1 Jan 2028 – 31 Dec 2028 (366 days)",
  ]
  tab.click("End contract")
  expect tab.is_visible("Ended early. It grants nothing from 1 Jan 2028 on.")
  expect tab.texts(css(".label[data-trouble=overreach] .tag")) == ["#5", "#7", "#8", "#9"]
  tab.reload()
  tab.click("Kaze Shobo")
  expect findings(tab)[1..] == [
    "Japan Japanese · Print, Web 1 Jan 2027 – 31 Dec 2027 (365 days)",
    "Japan Japanese · Print 1 Jan 2028 – 31 Dec 2029 (731 days)",
  ]
}

test "ending an exclusive in time settles its clash, and reinstating it brings that back" {
  tab = open_tab("/")
  start_ending(tab, "Contract 3", "2027-10-01")
  tab.click("End contract")
  expect tab.count(css(".label[data-trouble=clash]")) == 0
  tab.click("Edit")
  tab.click("Save contract")
  expect tab.is_visible("Ended early. It grants nothing from 1 Oct 2027 on.")
  tab.click("Reinstate")
  expect tab.count(css(".label[data-trouble=clash]")) == 2
}

test "the contract that's ended is the one that was opened, once an earlier one has gone" {
  tab = open_tab("/")
  tab.click("Contract 4")
  tab.click("Delete")
  start_ending(tab, "Contract 9", "2028-01-01")
  expect findings(tab, within: "dialog")[..2]
    == ["Kaze Shobo loses", "Japan Japanese · Web 1 Jan 2028 – 31 Dec 2028 (366 days)"]
  tab.click("End contract")
  expect tab.texts(css(".label")).filter(it => it.contains("Ended"))
    == ["#9 Japan Japanese · Print, Web Ended from 1 Jan 2028"]
}

test "the preview warns an owner that depends on a grant back" {
  tab = open_tab("/")
  tab.type("Work", "A City That Plans in Centuries")
  start_ending(tab, "Contract 2", "2031-01-01")
  expect findings(tab, within: "dialog") == [
    "Longitude is shut out of these by an exclusive",
    "United Kingdom, Ireland English · All formats 1 Jan 2031 – 31 Dec 2031 (365 days)",
  ]
}

test "a contract can't be ended after it has run out, and Cancel changes nothing" {
  tab = open_tab("/")
  start_ending(tab, "Contract 3", "2028-01-01")
  expect tab.is_visible("Its last day is 31 Dec 2027 anyway.") and tab.is_disabled("End contract")
  tab.click("Cancel")
  expect tab.is_disabled("Undo")
}

test "the form of an ended contract doesn't vouch for the days that were cut off" {
  tab = open_tab("/")
  start_ending(tab, "Contract 7", "2029-01-01")
  tab.click("End contract")
  tab.click("Edit")
  expect tab.texts(css(".check .alert")) == [
    "Ended early. It grants nothing from 1 Jan 2029 on, so only earlier days are checked.",
    "The seller can grant those days, and they clash with nothing.",
  ]
}

test "the preview names the elements, and where the whole piece can no longer run" {
  tab = open_work(
    two_owners(
      short_photographs
        + [sale(:photographer, :fernweh, to_use, of: :photographs, first: "2027-06-01")]
    )
  )
  start_ending(tab, "Contract 2", "2027-04-01")
  expect tab.is_visible("This ends it for Photographs.")
  quarter = "Germany, Austria German · Print 1 Apr 2027 – 30 Jun 2027 (91 days)"
  spring = "Germany German · Print 1 Apr 2027 – 31 May 2027 (61 days)"
  expect findings(tab, within: "dialog") == [
    "Group loses",
    "Photographs",
    quarter,
    "Group can no longer run the whole piece",
    quarter,
    "Fernweh loses",
    "Photographs",
    spring,
    "Fernweh keeps these by another route",
    "Photographs",
    "Germany German · Print 1 Jun 2027 – 30 Jun 2027 (30 days)",
    "Fernweh can no longer run the whole piece",
    spring,
  ]
}

test "a contract ends for all its elements, and the whole piece is lost only where it could run" {
  tab = open_work(two_owners(short_photographs))
  start_ending(tab, "Contract 3", "2027-06-01")
  june = "Germany German · Print 1 Jun 2027 – 30 Jun 2027 (30 days)"
  expect findings(tab, within: "dialog") == [
    "Fernweh loses",
    "Text",
    "Germany German · Print 1 Jun 2027 – 31 Dec 2027 (214 days)",
    "Photographs",
    june,
    "Fernweh can no longer run the whole piece",
    june,
  ]
  for target in ["End contract", "Back", "Fernweh"] { tab.click(target) }
  expect findings(tab)[1..]
    == ["Text and Photographs", "Germany German · Print 1 Jan 2027 – 31 May 2027 (151 days)"]
}

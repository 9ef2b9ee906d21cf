import test_tabs { css, open_tab }
import ../kit/steps {
  end_all, ended, falling, findings, open_work, problems, start_ending, verdicts,
}
import ../kit/works {
  Who, day, long_chain, one_owner, sale, short_photographs, tangled, two_owners, work_between,
}
import ../rules/contract { to_sell, to_sell_exclusively, to_use }

with test_tabs

const box = "Also end the contracts that fall with it"
const second_half = "Germany German · Print 1 Jul 2027 – 31 Dec 2027 (184 days)"
const three_ended: List<Text> = ["#1 1 Jul 2027", "#2 1 Jul 2027", "#3 1 Jul 2027"]

test "ending a contract takes only what has no other route, as its preview says" {
  tab = open_tab("/")
  start_ending(tab, "Contract 2", "2028-01-01")
  expect findings(tab, within: "dialog") == [
    "Northlight Agency loses",
    "Asia, Oceania All languages · Print, Web 1 Jan 2028 – 31 Dec 2028 (366 days)",
    "Kaze Shobo loses",
    "Japan Japanese · Web 1 Jan 2028 – 31 Dec 2028 (366 days)",
    "Kaze Shobo keeps these by another route",
    "Japan Japanese · Print 1 Jan 2028 – 31 Dec 2028 (366 days)",
  ]
  tab.click("End contract")
  expect tab.is_visible("Ended early. It grants nothing from 1 Jan 2028 on.")
  expect tab.texts(css(".label[data-trouble=overreach] .tag")) == ["#5", "#7", "#8", "#9"]
  tab.reload()
  tab.click("Kaze Shobo")
  expect findings(tab)[1..] == [
    "Japan Japanese · Print, Web 1 Jan 2027 – 31 Dec 2027 (365 days)",
    "Japan Japanese · Print 1 Jan 2028 – 31 Dec 2029 (731 days)",
  ]
}

test "ending an exclusive in time settles its clash, and reinstating it brings that back" {
  tab = open_tab("/")
  start_ending(tab, "Contract 3", "2027-10-01")
  tab.click("End contract")
  expect tab.count(css(".label[data-trouble=clash]")) == 0
  tab.click("Edit")
  tab.click("Save contract")
  expect tab.is_visible("Ended early. It grants nothing from 1 Oct 2027 on.")
  tab.click("Reinstate")
  expect tab.count(css(".label[data-trouble=clash]")) == 2
}

test "the contract that's ended is the one that was opened, once an earlier one has gone" {
  tab = open_tab("/")
  tab.click("Contract 4")
  tab.click("Delete")
  start_ending(tab, "Contract 9", "2028-01-01")
  expect findings(tab, within: "dialog")[..2]
    == ["Kaze Shobo loses", "Japan Japanese · Web 1 Jan 2028 – 31 Dec 2028 (366 days)"]
  tab.click("End contract")
  expect tab.texts(css(".label")).filter(it => it.contains("Ended"))
    == ["#9 Japan Japanese · Print, Web Ended from 1 Jan 2028"]
}

test "the preview warns an owner that depends on a grant back" {
  tab = open_tab("/")
  tab.type("Work", "A City That Plans in Centuries")
  start_ending(tab, "Contract 2", "2031-01-01")
  expect findings(tab, within: "dialog") == [
    "Longitude is shut out of these by an exclusive",
    "United Kingdom, Ireland English · All formats 1 Jan 2031 – 31 Dec 2031 (365 days)",
  ]
}

test "the day that's suggested is today, or the first of a contract that hasn't begun" {
  tab = open_tab("/")
  for (number, suggested) in [(3, "2027-03-01"), (4, "2027-10-01"), (8, "2027-04-01")] {
    for target in ["Contract {number}", "End early"] { tab.click(target) }
    expect tab.value("First day without it") == suggested
    tab.click("Cancel")
  }
}

test "a contract that delivers nothing can be ended at no loss" {
  tab = open_tab("/")
  for target in ["Contract 8", "End early"] { tab.click(target) }
  expect tab.is_visible("Nobody would lose anything.") and not tab.is_visible(box)
}

test "a contract can't be ended after it has run out, and Cancel changes nothing" {
  tab = open_tab("/")
  start_ending(tab, "Contract 3", "2028-01-01")
  expect tab.is_visible("Its last day is 31 Dec 2027 anyway.") and tab.is_disabled("End contract")
  tab.click("Cancel")
  expect tab.is_disabled("Undo")
}

test "the form of an ended contract doesn't vouch for the days that were cut off" {
  tab = open_tab("/")
  start_ending(tab, "Contract 7", "2029-01-01")
  tab.click("End contract")
  tab.click("Edit")
  expect tab.texts(css(".check .alert")) == [
    "Ended early. It grants nothing from 1 Jan 2029 on, so only earlier days are checked.",
    "The seller can grant those days, and they clash with nothing.",
  ]
}

test "the preview names the elements, and where the whole piece can no longer run" {
  tab = open_work(
    two_owners(
      short_photographs
        + [sale(:photographer, :fernweh, to_use, of: :photographs, first: "2027-06-01")]
    )
  )
  start_ending(tab, "Contract 2", "2027-04-01")
  expect tab.is_visible("This ends it for Photographs.")
  quarter = "Germany, Austria German · Print 1 Apr 2027 – 30 Jun 2027 (91 days)"
  spring = "Germany German · Print 1 Apr 2027 – 31 May 2027 (61 days)"
  expect findings(tab, within: "dialog") == [
    "Group loses",
    "Photographs",
    quarter,
    "Group can no longer run the whole piece",
    quarter,
    "Fernweh loses",
    "Photographs",
    spring,
    "Fernweh keeps these by another route",
    "Photographs",
    "Germany German · Print 1 Jun 2027 – 30 Jun 2027 (30 days)",
    "Fernweh can no longer run the whole piece",
    spring,
  ]
}

test "a contract ends for all its elements, and the whole piece is lost only where it could run" {
  tab = open_work(two_owners(short_photographs))
  start_ending(tab, "Contract 3", "2027-06-01")
  june = "Germany German · Print 1 Jun 2027 – 30 Jun 2027 (30 days)"
  expect findings(tab, within: "dialog") == [
    "Fernweh loses",
    "Text",
    "Germany German · Print 1 Jun 2027 – 31 Dec 2027 (214 days)",
    "Photographs",
    june,
    "Fernweh can no longer run the whole piece",
    june,
  ]
  for target in ["End contract", "Back", "Fernweh"] { tab.click(target) }
  expect findings(tab)[1..]
    == ["Text and Photographs", "Germany German · Print 1 Jan 2027 – 31 May 2027 (151 days)"]
}

test "End early doesn't say that a false exclusive shuts out a party with a licence from the owner" {
  tab = open_work(one_owner([
    sale(:owner, :agency, to_sell),
    sale(:agency, :tokyo, to_sell_exclusively),
    sale(:tokyo, :osaka, to_use),
    sale(:owner, :osaka, to_use),
  ]))
  for target in ["Contract 3", "End early"] { tab.click(target) }
  expect tab.texts(css("dialog h3")) == ["Osaka keeps these by another route"]
}

test "without the tick, the contracts that fall are listed and not ended" {
  tab = open_work(one_owner(long_chain))
  start_ending(tab, "Contract 1", "2027-07-01")
  expect not tab.is_checked(box)
  expect falling(tab) == ["#2 Group → Agency", "#3 Agency → Tagblatt"]
  tab.click("End contract")
  expect tab.is_visible("Contract #1 grants nothing from 1 Jul 2027 on.")
  expect ended(tab) == ["#1 1 Jul 2027"]
  expect problems(tab)
    == ["Never acquired", second_half, "#2 Agency", "Never acquired", second_half, "#3 Tagblatt"]
}

test "with the tick they're ended in one step, for one element or two" {
  var work = one_owner(long_chain)
  if each(false, true) {
    work.add_element("Photographs", Int(Who.owner), [1, 2, 3, 4])
  }

  tab = open_work(work)
  start_ending(tab, "Contract 1", "2027-07-01")
  losses = findings(tab, within: "dialog")
  tab.click(box)
  expect falling(tab) == ["#2 Group → Agency", "#3 Agency → Tagblatt"]
  expect findings(tab, within: "dialog") == losses and losses.has("Tagblatt loses")
  tab.click("End 3 contracts")
  expect tab.is_visible("Ended 3 contracts. They grant nothing from 1 Jul 2027 on.")
  expect ended(tab) == three_ended and problems(tab).is_empty()
  expect verdicts(tab, [:tagblatt], date: "2027-06-30") == "yes"
  expect verdicts(tab, [:tagblatt], date: "2027-07-01") == "no"
  tab.click(css("button[aria-label=Undo]"))
  expect ended(tab).is_empty() and tab.is_disabled("Undo")
  tab.click("Redo")
  expect ended(tab) == three_ended
  tab.reload()
  expect ended(tab) == three_ended
}

test "the list follows the day, and Cancel forgets the tick" {
  tab = open_work(one_owner(long_chain))
  start_ending(tab, "Contract 1", "2027-03-31")
  expect falling(tab) == ["#2 Group → Agency", "#3 Agency → Tagblatt", "#4 Group → Fernweh"]
  tab.click(box)
  expect tab.is_visible("End 4 contracts")
  tab.type("First day without it", "2028-01-01")
  expect not tab.is_visible(box) and tab.is_disabled("End contract")
  tab.type("First day without it", "2027-04-01")
  expect falling(tab) == ["#2 Group → Agency", "#3 Agency → Tagblatt"]
  expect tab.is_checked(box) and tab.is_visible("End 3 contracts")
  tab.click("Cancel")
  expect ended(tab).is_empty() and tab.is_disabled("Undo")
  tab.click("End early")
  expect not tab.is_checked(box) and tab.is_visible("End contract")
  tab.click("Cancel")
  start_ending(tab, "Contract 3", "2027-04-01")
  expect not tab.is_visible(box) and falling(tab).is_empty()
}

test "a contract that was ended from a later day is ended from the chosen one" {
  var work = one_owner(long_chain)
  work.end_contract(2, day("2027-10-01"))
  tab = open_work(work)
  start_ending(tab, "Contract 1", "2027-07-01")
  end_all(tab, 3)
  expect ended(tab) == three_ended
}

test "nothing falls under a contract that was ended earlier, even if the box had been ticked" {
  var work = one_owner(long_chain)
  work.end_contract(2, day("2027-05-01"))
  tab = open_work(work)
  start_ending(tab, "Contract 1", "2027-04-01")
  if each(false, true) { tab.click(box) }
  tab.type("First day without it", "2027-07-01")
  expect not tab.is_visible(box)
  tab.click("End contract")
  expect tab.is_visible("Contract #1 grants nothing from 1 Jul 2027 on.")
  expect ended(tab) == ["#1 1 Jul 2027", "#2 1 May 2027"]
  expect problems(tab) == [
    "Never acquired",
    "Germany German · Print 1 May 2027 – 31 Dec 2027 (245 days)",
    "#3 Tagblatt",
  ]
}

test "one that hasn't begun falls, and one that delivered nothing keeps its problem" {
  tab = open_tab("/")
  start_ending(tab, "Contract 1", "2027-07-01")
  expect falling(tab) == [
    "#3 Meridian Media → Fernweh",
    "#4 Meridian Media → Alpenblick",
    "#5 Meridian Media → Boussole",
    "#6 Meridian Media → Longitude",
    "#7 Longitude → Harbor Review",
  ]
  end_all(tab, 6)
  expect ended(tab) == [1, 3, 4, 5, 6, 7].map(number => "#{number} 1 Jul 2027")
  expect problems(tab) == [
    "Never acquired",
    "France, Belgium, Switzerland French · Audio 1 Mar 2027 – 30 Jun 2027 (122 days)",
    "#5 Boussole",
    "Never acquired",
    "Germany German · Web 1 Jul 2027 – 30 Sep 2027 (92 days)",
    "#8 Tagblatt",
    "Can't be passed on",
    "Germany German · Web 1 Apr 2027 – 30 Jun 2027 (91 days)",
    "#8 Tagblatt",
  ]
}

test "a contract that overreached falls too, and the other problems stay" {
  tab = open_tab("/")
  cards = tab.texts(css(".problem"))
  others = cards.filter(it => not it.contains("#7 Harbor Review"))
  start_ending(tab, "Contract 6", "2028-01-01")
  expect falling(tab) == ["#7 Longitude → Harbor Review"]
  end_all(tab, 2)
  tab.click("Back")
  expect (cards.size, others.size) == (4, 3) and tab.texts(css(".problem")) == others
}

test "a sale of two elements falls only once neither is delivered" {
  tab = open_tab("/")
  tab.type("Work", "The Salt Harvest")
  start_ending(tab, "Contract 2", "2027-04-01")
  expect findings(tab, within: "dialog").has("Fernweh loses") and not tab.is_visible(box)
  tab.click("Cancel")

  // The photographs run out on 30 June.
  start_ending(tab, "Contract 1", "2027-06-30")
  expect falling(tab) == ["#4 Meridian Media → Boussole"]
  tab.type("First day without it", "2027-07-01")
  expect falling(tab) == ["#3 Meridian Media → Fernweh", "#4 Meridian Media → Boussole"]
}

test "the list follows another tab's change, and what's ended is what it shows" {
  (first, second) = (open_work(one_owner(long_chain)), open_tab("/"))
  start_ending(first, "Contract 1", "2027-07-01")
  first.click(box)
  start_ending(second, "Contract 3", "2027-06-01")
  second.click("End contract")
  expect falling(first) == ["#2 Group → Agency"]
  first.click("End 2 contracts")
  expect ended(second) == ["#1 1 Jul 2027", "#2 1 Jul 2027", "#3 1 Jun 2027"]
}

test "twenty sales fall at once, and the box and the button stay in view" {
  pairs = [(0, 1)] + List.filled_by(20, at => (1, at + 2))
  var work = work_between(22, pairs)
  work.put_contract(Contract { ..work.contracts[0], terms: to_sell })
  tab = open_work(work)
  (width, height) = each((1280, 720), (390, 700))
  tab.resize(width, height)
  tab.press_in("Contract 1", "enter")
  tab.click("End early")
  tab.click(box)
  expect falling(tab).map(it => "{it.cut(' ').0}") == List.filled_by(20, at => "#{at + 2}")
  for target in [box, "End 21 contracts"] {
    place = tab.bounding_box(target)
    expect place.y > 0.0 and place.y + place.height < F64(height)
  }

  expect not tab.overflows_horizontally(css("dialog"))
  tab.click("End 21 contracts")
  expect ended(tab).size == 21 and tab.count(css(".label[data-trouble]")) == 0
}

test "in a tangle of a hundred contracts, just those that are listed end with one" {
  set_time_limit(120s)
  tab = open_work(tangled(30, 100, element_count: 3))
  tab.press_in("Contract 29", "enter")
  tab.click("End early")
  listed = falling(tab).map(it => "{it.cut(' ').0}")
  end_all(tab, listed.size + 1)
  expect tab.texts(css(".label.ended .tag")).sorted() == (listed + ["#29"]).sorted()
}

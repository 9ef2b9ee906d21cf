// Ending a contract together with those that fall with it.
import test_tabs { BrowserTab, css, open_tab }
import ./kit/steps {
  choose, ended, findings, import_file, open_work, pick, problems, start_editing, start_ending,
  verdicts,
}
import ./kit/works { Sale, Who, day, one_owner, sale, work_between }
import ./rules/contract { Contract, to_sell }

with test_tabs

const box = "Also end the contracts that fall with it"
const second_half = "Germany German · Print 1 Jul 2027 – 31 Dec 2027 (184 days)"
const three_ended: List<Text> = ["#1 1 Jul 2027", "#2 1 Jul 2027", "#3 1 Jul 2027"]

const chain: List<Sale> = [
  sale(:owner, :group, to_sell),
  sale(:group, :agency, to_sell),
  sale(:agency, :tagblatt, to_sell),
  sale(:group, :fernweh, to_sell, last: "2027-03-31"),
]

fn falling(tab: BrowserTab) -> List<Text> { tab.texts(css(".falling li")) }

fn end_all(tab: BrowserTab, count: Int) {
  tab.click(box)
  tab.click("End {count} contracts")
}

fn reinstate(tab: BrowserTab, label: Str) {
  tab.click(label)
  tab.click("Reinstate")
}

test "without the tick, the contracts that fall are listed and not ended" {
  tab = open_work(one_owner(chain))
  start_ending(tab, "Contract 1", "2027-07-01")
  expect not tab.is_checked(box)
  expect falling(tab) == ["#2 Group → Agency", "#3 Agency → Tagblatt"]
  tab.click("End contract")
  expect tab.is_visible("Contract #1 grants nothing from 1 Jul 2027 on.")
  expect ended(tab) == ["#1 1 Jul 2027"]
  expect problems(tab)
    == ["Never acquired", second_half, "#2 Agency", "Never acquired", second_half, "#3 Tagblatt"]
}

test "with the tick they're ended in one step, for one element or two" {
  var work = one_owner(chain)
  if each(false, true) {
    work.add_element("Photographs", Int(Who.owner), [1, 2, 3, 4])
  }

  tab = open_work(work)
  start_ending(tab, "Contract 1", "2027-07-01")
  losses = findings(tab, within: "dialog")
  tab.click(box)
  expect falling(tab) == ["#2 Group → Agency", "#3 Agency → Tagblatt"]
  expect findings(tab, within: "dialog") == losses and losses.has("Tagblatt loses")
  tab.click("End 3 contracts")
  expect tab.is_visible("Ended 3 contracts. They grant nothing from 1 Jul 2027 on.")
  expect ended(tab) == three_ended and problems(tab).is_empty()
  expect verdicts(tab, [:tagblatt], date: "2027-06-30") == "yes"
  expect verdicts(tab, [:tagblatt], date: "2027-07-01") == "no"
  tab.click(css("button[aria-label=Undo]"))
  expect ended(tab).is_empty() and tab.is_disabled("Undo")
  tab.click("Redo")
  expect ended(tab) == three_ended
  tab.reload()
  expect ended(tab) == three_ended
}

test "the list follows the day, and Cancel forgets the tick" {
  tab = open_work(one_owner(chain))
  start_ending(tab, "Contract 1", "2027-03-31")
  expect falling(tab) == ["#2 Group → Agency", "#3 Agency → Tagblatt", "#4 Group → Fernweh"]
  tab.click(box)
  expect tab.is_visible("End 4 contracts")
  tab.type("First day without it", "2028-01-01")
  expect not tab.is_visible(box) and tab.is_disabled("End contract")
  tab.type("First day without it", "2027-04-01")
  expect falling(tab) == ["#2 Group → Agency", "#3 Agency → Tagblatt"]
  expect tab.is_checked(box) and tab.is_visible("End 3 contracts")
  tab.click("Cancel")
  expect ended(tab).is_empty() and tab.is_disabled("Undo")
  tab.click("End early")
  expect not tab.is_checked(box) and tab.is_visible("End contract")
  tab.click("Cancel")
  start_ending(tab, "Contract 3", "2027-04-01")
  expect not tab.is_visible(box) and falling(tab).is_empty()
}

test "a contract that was ended from a later day is ended from the chosen one" {
  var work = one_owner(chain)
  work.end_contract(2, day("2027-10-01"))
  tab = open_work(work)
  start_ending(tab, "Contract 1", "2027-07-01")
  end_all(tab, 3)
  expect ended(tab) == three_ended
}

test "nothing falls under a contract that was ended earlier, even if the box had been ticked" {
  var work = one_owner(chain)
  work.end_contract(2, day("2027-05-01"))
  tab = open_work(work)
  start_ending(tab, "Contract 1", "2027-04-01")
  if each(false, true) { tab.click(box) }
  tab.type("First day without it", "2027-07-01")
  expect not tab.is_visible(box)
  tab.click("End contract")
  expect tab.is_visible("Contract #1 grants nothing from 1 Jul 2027 on.")
  expect ended(tab) == ["#1 1 Jul 2027", "#2 1 May 2027"]
  expect problems(tab) == [
    "Never acquired",
    "Germany German · Print 1 May 2027 – 31 Dec 2027 (245 days)",
    "#3 Tagblatt",
  ]
}

test "Reinstate brings back just the one contract" {
  tab = open_work(one_owner(chain))
  start_ending(tab, "Contract 1", "2027-07-01")
  end_all(tab, 3)
  tab.click("Reinstate")
  expect ended(tab) == three_ended[1..]
  expect verdicts(tab, [:group], date: "2027-07-01") == "yes"
  expect verdicts(tab, [:agency], date: "2027-07-01") == "no"
}

test "Reinstate leaves the ending that the tick replaced" {
  tab = open_work(one_owner([sale(:owner, :agency, to_sell), sale(:agency, :tokyo, to_sell)]))
  start_ending(tab, "Contract 2", "2027-10-01")
  tab.click("End contract")
  start_ending(tab, "Contract 1", "2027-07-01")
  list = falling(tab)
  end_all(tab, 2)
  tab.reload()
  tab.click("Contract 2")
  details = tab.texts(css("aside .alert"))
  for label in ["Contract 1", "Contract 2"] { reinstate(tab, label) }
  expect verdicts(tab, [:tokyo], date: "2027-09-30") == "yes"
  expect verdicts(tab, [:tokyo], date: "2027-10-01") == "no"
  expect list == ["#2 Agency → Tokyo, already ended from 1 Oct 2027"]
  expect details == [
    "Ended early. It grants nothing from 1 Jul 2027 on. Reinstate would leave it ended from 1 Oct 2027.",
  ]
  tab.click("Contract 2")
  expect tab.texts(css("aside .alert")) == ["Ended early. It grants nothing from 1 Oct 2027 on."]
  tab.click("Reinstate")
  expect verdicts(tab, [:tokyo], date: "2027-10-01") == "yes"
}

test "replaced endings survive an edit and a download, and come back one at a time" {
  tab = open_work(one_owner(chain[..2] + [sale(:agency, :tokyo, to_sell)]))
  start_ending(tab, "Contract 3", "2027-10-01")
  tab.click("End contract")
  for (label, date, count) in [("Contract 2", "2027-07-01", 2), ("Contract 1", "2027-05-01", 3)] {
    start_ending(tab, label, date)
    end_all(tab, count)
  }

  start_editing(tab, "Contract 3")
  pick(tab, "formats", "Web")
  tab.click("Save contract")
  choose(tab, "Download all works")
  other = open_tab("/", browser: "other")
  import_file(other, tab.downloads()[0].body)
  other.click("Contract 3")
  expect other.has_text(css("aside .finding"), "Print, Web")
  for left in [some("#3 1 Jul 2027"), some("#3 1 Oct 2027"), none] {
    other.click("Reinstate")
    expect ended(other)[..2] == ["#1 1 May 2027", "#2 1 May 2027"] and ended(other).get(2) == left
  }
}

test "a double click on Reinstate takes back one ending" {
  var work = one_owner(chain)
  for date in ["2027-10-01", "2027-07-01"] { work.end_contract(3, day(date)) }
  tab = open_work(work)
  tab.click("Contract 3")
  tab.double_click("Reinstate")
  expect ended(tab) == ["#3 1 Oct 2027"]
  tab.press_in("Reinstate", "enter")
  expect ended(tab).is_empty()
}

test "Reinstate leaves an ending that another tab made while End early was open" {
  (first, second) = (open_work(one_owner(chain)), open_tab("/"))
  start_ending(first, "Contract 3", each("2027-04-01", "2027-05-01", "2027-07-01"))
  start_ending(second, "Contract 3", "2027-05-01")
  for tab in [second, first] { tab.click("End contract") }
  first.click("Reinstate")
  expect ended(first) == ["#3 1 May 2027"]
}

test "one that hasn't begun falls, and one that delivered nothing keeps its problem" {
  tab = open_tab("/")
  start_ending(tab, "Contract 1", "2027-07-01")
  expect falling(tab) == [
    "#3 Meridian Media → Fernweh",
    "#4 Meridian Media → Alpenblick",
    "#5 Meridian Media → Boussole",
    "#6 Meridian Media → Longitude",
    "#7 Longitude → Harbor Review",
  ]
  end_all(tab, 6)
  expect ended(tab) == [1, 3, 4, 5, 6, 7].map(number => "#{number} 1 Jul 2027")
  expect problems(tab) == [
    "Never acquired",
    "France, Belgium, Switzerland French · Audio 1 Mar 2027 – 30 Jun 2027 (122 days)",
    "#5 Boussole",
    "Never acquired",
    "Germany German · Web 1 Jul 2027 – 30 Sep 2027 (92 days)",
    "#8 Tagblatt",
    "Can't be passed on",
    "Germany German · Web 1 Apr 2027 – 30 Jun 2027 (91 days)",
    "#8 Tagblatt",
  ]
}

test "a contract that overreached falls too, and the other problems stay" {
  tab = open_tab("/")
  cards = tab.texts(css(".problem"))
  others = cards.filter(it => not it.contains("#7 Harbor Review"))
  start_ending(tab, "Contract 6", "2028-01-01")
  expect falling(tab) == ["#7 Longitude → Harbor Review"]
  end_all(tab, 2)
  tab.click("Back")
  expect (cards.size, others.size) == (4, 3) and tab.texts(css(".problem")) == others
}

test "a sale of two elements falls only once neither is delivered" {
  tab = open_tab("/")
  tab.type("Work", "The Salt Harvest")
  start_ending(tab, "Contract 2", "2027-04-01")
  expect findings(tab, within: "dialog").has("Fernweh loses") and not tab.is_visible(box)
  tab.click("Cancel")

  // The photographs run out on 30 June.
  start_ending(tab, "Contract 1", "2027-06-30")
  expect falling(tab) == ["#4 Meridian Media → Boussole"]
  tab.type("First day without it", "2027-07-01")
  expect falling(tab) == ["#3 Meridian Media → Fernweh", "#4 Meridian Media → Boussole"]
}

test "the list follows another tab's change, and what's ended is what it shows" {
  (first, second) = (open_work(one_owner(chain)), open_tab("/"))
  start_ending(first, "Contract 1", "2027-07-01")
  first.click(box)
  start_ending(second, "Contract 3", "2027-06-01")
  second.click("End contract")
  expect falling(first) == ["#2 Group → Agency"]
  first.click("End 2 contracts")
  expect ended(second) == ["#1 1 Jul 2027", "#2 1 Jul 2027", "#3 1 Jun 2027"]
}

test "twenty sales fall at once, and the box and the button stay in view" {
  pairs = [(0, 1)] + List.filled_by(20, at => (1, at + 2))
  var work = work_between(22, pairs)
  work.put_contract(Contract { ..work.contracts[0], terms: to_sell })
  tab = open_work(work)
  (width, height) = each((1280, 720), (390, 700))
  tab.resize(width, height)
  tab.press_in("Contract 1", "enter")
  tab.click("End early")
  tab.click(box)
  expect falling(tab).map(it => "{it.cut(' ').0}") == List.filled_by(20, at => "#{at + 2}")
  for target in [box, "End 21 contracts"] {
    place = tab.bounding_box(target)
    expect place.y > 0.0 and place.y + place.height < F64(height)
  }

  expect not tab.overflows_horizontally(css("dialog"))
  tab.click("End 21 contracts")
  expect ended(tab).size == 21 and tab.count(css(".label[data-trouble]")) == 0
}

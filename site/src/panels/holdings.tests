import test_tabs { BrowserTab, css, open_blank_tab, open_tab, wait }
import ../kit/steps { findings, open_work, show, start_ending }
import ../kit/works { one_owner, sale, short_photographs, two_owners }
import ../rules/contract { to_sell, to_sell_exclusively, to_use, to_use_alone }

with test_tabs

test "a party holds only the part of its contract that its seller had" {
  tab = open_tab("/")
  tab.click("Boussole")
  expect findings(tab) == [
    "Exclusive, own use only",
    "France, Belgium, Switzerland French · Print, Web 1 Mar 2027 – 30 Jun 2028 (488 days)",
  ]
  expect tab.texts(css(".tile.full")) == ["FR", "BE", "CH"]
  expect tab.texts(css(".label:not(.dim) .tag")) == ["#1", "#5"]
}

test "what was sold twice is disputed, and the rest is not" {
  tab = open_tab("/")
  tab.click("Alpenblick")
  expect findings(tab) == [
    "Exclusive, own use only",
    "Austria, Switzerland German · Print 1 Jan 2028 – 31 Mar 2028 (91 days)",
    "Disputed by someone else's exclusive",
    "Austria, Switzerland German · Print 1 Oct 2027 – 31 Dec 2027 (92 days)",
  ]
  expect tab.texts(css(".tile.disputed")) == ["AT", "CH"]
}

test "a buyer of something that couldn't be passed on holds nothing" {
  tab = open_tab("/")
  tab.click("Tagblatt")
  expect tab.is_visible("No rights reach Tagblatt.") and findings(tab).is_empty()
}

test "a tile narrows the list to its territory" {
  tab = open_tab("/")
  tab.click("Ingrid Solheim")
  tab.click("Brazil")
  expect findings(tab) == ["Owned outright", "Brazil All languages · All formats At any time"]
  tab.type("Party", "Kaze Shobo")
  expect findings(tab) == [
    "Non-exclusive, own use only",
    "Japan Japanese · Print, Web 1 Jan 2027 – 31 Dec 2028 (731 days)",
    "Japan Japanese · Print 1 Jan 2029 – 31 Dec 2029 (365 days)",
  ]
}

test "an owner that has sold everything holds what was granted back to it" {
  tab = open_tab("/")
  tab.type("Work", "A City That Plans in Centuries")
  tab.click("Longitude")
  expect tab.texts(css(".granted_back h3, .granted_back li")) == [
    "Sold exclusively, and granted back",
    "United Kingdom, Ireland English · All formats 1 Jan 2027 – 31 Dec 2031 (1,826 days)",
  ]
}

test "each heading names its elements, and what they have" {
  tab = open_work(two_owners(short_photographs))
  tab.click("Fernweh")
  expect findings(tab) == [
    "Non-exclusive, own use only",
    "Text",
    "Germany German · Print 1 Jan 2027 – 31 Dec 2027 (365 days)",
    "Photographs",
    "Germany German · Print 1 Jan 2027 – 30 Jun 2027 (181 days)",
  ]
  tab.click("Group")
  expect tab.texts(css(".finding :is(h3, h4)"))
    == ["Exclusive, may pass on", "Text", "Non-exclusive, may pass on", "Photographs"]
  expect tab.texts(css(".label:not(.dim) .tag")) == ["#1", "#2"]
}

test "an owner owns its own element outright, and not one that it has bought" {
  tab = open_work(two_owners([sale(:photographer, :writer, to_sell_exclusively, of: :photographs)]))
  tab.click("Writer")
  expect tab.texts(css(".finding :is(h3, h4)"))
    == ["Owned outright", "Text", "Exclusive, may pass on", "Photographs"]
}

test "five lines of rights are all listed, but of six the last two wait for a click" {
  count = each(5, 6)
  months = [
    ("01", "Jan"), ("03", "Mar"), ("05", "May"), ("07", "Jul"), ("09", "Sep"), ("11", "Nov"),
  ]
  tab = open_work(
    one_owner(
      months[..count].map(
        it => sale(:owner, :agency, to_sell, first: "2027-{it.0}-01", last: "2027-{it.0}-10")
      )
    )
  )
  lines = months.map(it => "Germany German · Print 1 {it.1} 2027 – 10 {it.1} 2027 (10 days)")
  show(tab, "Holdings", :agency)
  if count == 6 {
    expect findings(tab)[1..] == lines[..4]
    tab.click("Show 2 more")
  }

  expect findings(tab)[1..] == lines[..count] and tab.count(css("aside .more")) == 0
}

fn tips(tab: BrowserTab, names: [Text]) -> List<Text?> {
  names.map(name => tab.attribute(css("aside .tile[aria-label={name}]"), "data-tip"))
}

fn says_of_fernwehs_market(tab: BrowserTab, standing: Str) -> Bool {
  names: List<Text> = ["Germany", "Austria", "Switzerland"]
  tips(tab, names) == names.map(name => some("{name}: {standing}"))
}

fn end_fernwehs_contract(tab: BrowserTab, date: Str) {
  start_ending(tab, "Contract 3", date)
  tab.click("End contract")
  tab.click("Back")
  tab.click("Holdings")
}

test "a territory with only earlier rights is no longer held, though the list still has them" {
  tab = open_tab("/")
  end_fernwehs_contract(tab, "2027-03-01")
  expect says_of_fernwehs_market(tab, "No longer held")
  expect tab.texts(css("aside .tile.past")) == ["DE", "AT", "CH"]
  expect tab.texts(css("aside .key li")) == ["No longer held", "Nothing held"]
  days = "German · Print, Web 1 Jan 2027 – 28 Feb 2027 (59 days)"
  expect findings(tab) == ["Exclusive, own use only", "Germany, Austria, Switzerland {days}"]
  tab.click("Austria")
  expect findings(tab) == ["Exclusive, own use only", "Austria {days}"]
}

test "a right whose last day is today is shaded until midnight, and no longer" {
  // A test starts at 09:00 UTC, so the page is opened at 23:07:20 there.
  tab = open_blank_tab()
  tab.set_time_zone("Pacific/Kiritimati")
  wait(7m + 20s)
  tab.visit("/")
  tab.set_frame_rate(1)
  end_fernwehs_contract(tab, "2027-03-02")
  wait(Duration.from_ms(3_600_000 - Clock.now().ms() % 3_600_000) - 1s)
  expect says_of_fernwehs_market(tab, "Exclusive")
  wait(2s)
  expect says_of_fernwehs_market(tab, "No longer held")
}

test "an exclusive that's over doesn't hide a licence that's yet to begin" {
  tab = open_work(one_owner([
    sale(:owner, :agency, to_use_alone, last: "2027-02-28"),
    sale(:owner, :agency, to_use, first: "2027-06-01"),
  ]))
  show(tab, "Holdings", :agency)
  expect tips(tab, ["Germany"]) == [some("Germany: Non-exclusive")]
}

test "the list of parties shows the one whose holdings these are, as parties come and go" {
  tab = open_tab("/")
  tab.click("Tagblatt")
  for (work, party) in [("A City That Plans in Centuries", "1"), ("The Last Ice Road", "4")] {
    tab.type("Work", work)
    expect tab.value("Party") == party
  }

  tab.type("Party", "Tagblatt")
  for target in ["Remove party", "Holdings"] { tab.click(target) }
  expect tab.value("Party") == "4"
  tab.press("ctrl+z")
  expect tab.value("Party") == "10" and tab.is_visible("No rights reach Tagblatt.")
}

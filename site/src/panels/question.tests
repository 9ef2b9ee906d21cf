import test_tabs { BrowserTab, css, open_tab }
import ../kit/steps {
  answer, ask, cautions, chips, findings, holdings, leave_text, left_to_sell, open_question,
  open_work, pick, press_keys, problems, start_ending, tick, ticked, verdicts,
}
import ../kit/works {
  english_web_sale, one_owner, rest_of_africa_caution, sale, short_photographs, sold_again,
  two_owners,
}
import ../rules/contract { to_sell, to_sell_exclusively, to_use, to_use_alone }

with test_tabs

fn asking() -> BrowserTab {
  tab = open_tab("/")
  tab.click("May it run?")
  tab
}

fn advice(tab: BrowserTab) -> List<Text> { tab.texts(css("aside .alert")) }

fn market(tab: BrowserTab) -> Text { chips(tab, "aside").join(", ") }

test "a title may run the work in its own market, and the route is shown" {
  tab = asking()
  expect answer(tab) == ["Yes, Fernweh may run it."]
  expect findings(tab) == [
    "Clear to run",
    "Germany, Austria, Switzerland German · Print, Web 1 Mar 2027 (1 day)",
    "The rights come through",
    "#1 Ingrid Solheim → Meridian Media",
    "#3 Meridian Media → Fernweh",
  ]
  expect tab.texts(css(".place:has([data-verdict=yes]) strong")) == ["Fernweh"]
  expect tab.texts(css(".label:not(.dim) .tag")) == ["#1", "#3"]
}

test "a run that outlasts the term and meets a rival is split to the day" {
  tab = asking()
  tab.type("On", "2027-12-31")
  tab.type("Through (optional)", "2028-01-02")
  expect answer(tab) == ["Only in part."]
  expect findings(tab)[..4] == [
    "These don't reach Fernweh",
    "Germany, Austria, Switzerland German · Print, Web 1 Jan 2028 – 2 Jan 2028 (2 days)",
    "Exclusive to Alpenblick, under #4",
    "Austria, Switzerland German · Print 31 Dec 2027 (1 day)",
  ]
}

test "the same question can be put for another party by its card" {
  tab = asking()
  tab.click("Meridian Media")
  expect answer(tab) == ["No, Meridian Media may not run it."]
  expect findings(tab)[0] == "Signed away to Fernweh, in #3"
}

test "a right that was sold twice is disputed" {
  tab = asking()
  tab.type("Party", "Alpenblick")
  tab.type("On", "2027-11-01")
  expect answer(tab) == ["Not safely. It's disputed."]
}

test "a territory is found by its code" {
  tab = asking()
  pick(tab, "ask-territories", "it")
  expect findings(tab)[1] == "Italy German · Print, Web 1 Mar 2027 (1 day)"
}

test "a name that's typed but not picked gets no verdict, until it's cleared or picked" {
  tab = asking()
  tab.type("Work", "The Salt Harvest")
  leave_text(tab, "ask-territories", "France")
  expect answer(tab).is_empty() and tab.count(css("[data-verdict]")) == 0
  expect tab.is_visible("“France” in Territories isn't picked. Pick it, or clear it.")
  leave_text(tab, "ask-territories", "")
  expect answer(tab) == ["Yes, Fernweh may run it."]
    and tab.count(css(".place [data-verdict]")) == 5
  pick(tab, "ask-territories", "France")
  expect answer(tab) == ["Only in part.", "None of these elements would get a yes alone."]
}

test "a question that's unfinished gets advice and no verdict" {
  tab = asking()
  tab.type("Through (optional)", "2027-02-28")
  expect tab.is_visible("The last day can't be before the first.") and answer(tab).is_empty()
  tab.press_in(css("#ask-languages"), "backspace")
  expect tab.is_visible("Choose at least one language.") and tab.count(css("[data-verdict]")) == 0
}

test "a mistyped first day is asked for as a blank is, after any slip or empty list" {
  tab = asking()
  press_keys(tab, "On", "0 6 3 1 2 0 2 7")
  expect advice(tab) == ["Enter the first day."]
  leave_text(tab, "ask-formats", "Radio")
  expect advice(tab) == ["“Radio” in Formats isn't picked. Pick it, or clear it."]
  leave_text(tab, "ask-formats", "")
  tab.click("Remove: German")
  expect advice(tab) == ["Choose at least one language."]
}

test "the market follows the party in the list, until the question is changed" {
  tab = asking()
  tab.type("Party", "Ingrid Solheim")
  expect market(tab) == "United Kingdom, English, Web"
  for text in ["Spain", ""] { leave_text(tab, "ask-territories", text) }
  tab.type("Party", "Kaze Shobo")
  expect market(tab) == "Japan, Japanese, Print, Web"
  pick(tab, "ask-territories", "Spain")
  tab.type("Party", "Boussole")
  expect market(tab) == "Spain, Japan, Japanese, Print, Web"
}

test "text that isn't picked stops the verdict until its field is drawn afresh" {
  tab = asking()
  leave_text(tab, "ask-formats", "Radio")
  tab.click("Contract 3")
  expect tab.count(css("[data-verdict]")) == 0
  tab.click("Back")
  expect answer(tab) == ["Yes, Fernweh may run it."]
  leave_text(tab, "ask-formats", "Radio")
  tab.resize(390, 800)
  expect tab.value(css("#ask-formats")) == "" and answer(tab) == ["Yes, Fernweh may run it."]
}

test "a date that's being corrected keeps its other parts" {
  tab = asking()
  tab.press_in("On", "backspace")
  expect tab.is_visible("Enter the first day.")
  tab.press("5")
  expect tab.value("On") == "2027-05-01" and findings(tab)[1].contains("1 May 2027")
}

test "a group that has granted an exclusive back to the owner may not run it there" {
  tab = asking()
  tab.type("Work", "A City That Plans in Centuries")
  expect answer(tab) == ["Yes, Longitude may run it."]
  expect tab.texts(css(".route li")) == ["#2 Meridian Media → Longitude"]
  tab.click("Meridian Media")
  expect answer(tab) == ["No, Meridian Media may not run it."]
  expect findings(tab)[..2] == [
    "Signed away to Longitude, in #2",
    "United Kingdom, Ireland English · All formats 1 Mar 2027 (1 day)",
  ]
}

test "a run through 31 June gets no yes for its first day alone" {
  tab = asking()
  press_keys(tab, "Through (optional)", "0 6 3 1 2 0 2 8")
  expect answer(tab).is_empty() and tab.count(css("[data-verdict]")) == 0
  expect tab.is_visible("The last day isn't a date. Correct it, or clear it.")
  tab.type("Through (optional)", "2028-06-30")
  expect answer(tab) == ["Only in part."]
}

test "a mistyped last day stays in the question, whatever is clicked next" {
  tab = asking()
  press_keys(tab, "Through (optional)", "0 6 3 1 2 0 2 7")
  for target in ["All other formats", "Meridian Media", "Fernweh", "All other formats"] {
    tab.click(target)
    expect tab.count(css("[data-verdict]")) == 0
  }

  press_keys(tab, "Through (optional)", "right 3 0")
  expect findings(tab)[1].ends_with("1 Mar 2027 – 30 Jun 2027 (122 days)")
}

fn marked(tab: BrowserTab, verdict: Str) -> List<Text> {
  tab.texts(css(".place:has([data-verdict={verdict}]) strong"))
}

test "a title may run the piece while it has both elements, and the route of each is shown" {
  tab = open_work(two_owners(short_photographs))
  ask(tab, :fernweh)
  expect ticked(tab, "aside") == ["Text", "Photographs"]
  expect answer(tab) == ["Yes, Fernweh may run it."]
  expect findings(tab) == [
    "Clear to run",
    "Text and Photographs",
    "Germany German · Print 1 Mar 2027 (1 day)",
    "The rights come through",
    "#1 Writer → Group Text",
    "#2 Photographer → Group Photographs",
    "#3 Group → Fernweh Text and Photographs",
  ]
}

test "once the photographs run out, the text alone may run, and the cards follow the choice" {
  tab = open_work(two_owners(short_photographs))
  ask(tab, :fernweh, date: "2027-07-01")
  expect answer(tab) == ["No, Fernweh may not run it.", "Text alone may run."]
  expect findings(tab)[..3]
    == ["These don't reach Fernweh", "Photographs", "Germany German · Print 1 Jul 2027 (1 day)"]
  expect marked(tab, "yes").is_empty()
  tick(tab, "aside", "Photographs")
  expect answer(tab) == ["Yes, Fernweh may run it."] and marked(tab, "yes") == ["Group", "Fernweh"]
  expect tab.texts(css(".label:not(.dim) .tag")) == ["#1", "#3"]
  tick(tab, "aside", "Text")
  expect tab.is_visible("Choose at least one element.") and tab.count(css("[data-verdict]")) == 0
}

test "only the days that are clear for both are clear" {
  tab = open_work(two_owners(short_photographs))
  ask(tab, :fernweh, date: "2027-06-01")
  tab.type("Through (optional)", "2027-07-31")
  expect answer(tab) == ["Only in part.", "Text alone may run."]
  expect tab.texts(css(".clear li"))
    == ["Germany German · Print 1 Jun 2027 – 30 Jun 2027 (30 days)"]
}

test "the text in one country and the photographs in another make a no" {
  tab = open_work(two_owners([
    sale(:writer, :group, to_sell_exclusively, of: :text),
    sale(:photographer, :group, to_sell_exclusively, of: :photographs, places: "AT"),
    sale(:photographer, :rival, to_use_alone, of: :photographs),
  ]))
  expect problems(tab).is_empty()
  ask(tab, :group)
  pick(tab, "ask-territories", "Austria")
  expect answer(tab)
    == ["No, Group may not run it.", "None of these elements would get a yes alone."]
  expect findings(tab)[..5] == [
    "These don't reach Group",
    "Text",
    "Austria German · Print 1 Mar 2027 (1 day)",
    "Photographs",
    "Germany German · Print 1 Mar 2027 (1 day)",
  ]
}

test "a dispute over the photographs is a dispute over the piece" {
  tab = open_work(
    two_owners(
      short_photographs
        + [sale(:photographer, :rival, to_use_alone, of: :photographs, first: "2027-06-01")]
    )
  )
  ask(tab, :fernweh, date: "2027-06-15")
  expect answer(tab) == ["Not safely. It's disputed.", "Text alone may run."]
  expect findings(tab)[..2] == ["Exclusive to Rival, under #4", "Photographs"]
}

test "an exclusive for both is real for the text and false for the photographs" {
  tab = open_work(
    two_owners(
      short_photographs
        + [sale(:group, :rival, to_use_alone, of: :both, first: "2027-03-01", last: "2027-03-31")]
    )
  )
  ask(tab, :fernweh)
  expect marked(tab, "yes") == ["Rival"] and marked(tab, "disputed") == ["Fernweh"]
  expect tab.texts(css(".blocked :is(h3, h4)")) == [
    "Exclusive to Rival, under #4",
    "Text",
    "Promised to Rival alone in #4, by a seller with no exclusive to give",
    "Photographs",
  ]
  ask(tab, :group)
  expect answer(tab)[0] == "No, Group may not run it."
  expect findings(tab)[..2] == ["Signed away to Rival, in #4", "Text and Photographs"]
}

test "an unclear order is a reason only for the element that was bought back" {
  tab = open_work(two_owners([
    sale(:writer, :fernweh, to_sell_exclusively, of: :text),
    sale(:fernweh, :writer, to_use_alone, of: :both),
    sale(:writer, :fernweh, to_use, of: :text),
    sale(:photographer, :fernweh, to_sell, of: :photographs),
  ]))
  ask(tab, :writer)
  expect answer(tab) == ["Not safely. It's disputed.", "Photographs alone may run."]
  expect tab.texts(css(".blocked :is(h3, h4)"))
    == ["Order unclear between #1, #3 and a buy-back", "Text"]
}

test "another work starts with all its elements chosen" {
  tab = open_tab("/")
  tab.type("Work", "The Salt Harvest")
  ask(tab, :fernweh)
  tick(tab, "aside", "Text")
  tab.type("Work", "The Last Ice Road")
  expect answer(tab) == ["Yes, Fernweh may run it."]
  tab.type("Work", "The Salt Harvest")
  expect ticked(tab, "aside") == ["Text", "Photographs"]
}

const all_year = "Germany German · Print 1 Jan 2027 – 31 Dec 2027 (365 days)"

const false_promise = [
  sale(:owner, :agency, to_sell),
  sale(:agency, :tokyo, to_use_alone),
  sale(:owner, :osaka, to_use),
]

const by_kyoto = [sale(:agency, :kyoto, to_sell), sale(:kyoto, :nara, to_use)]

test "an agency's false promise doesn't stop the owner or the owner's buyer" {
  tab = open_question(one_owner(false_promise))
  expect verdicts(tab, [:owner, :osaka, :tokyo, :agency]) == "yes yes yes no"
  expect problems(tab) == ["No exclusive to give", all_year, "#2 Tokyo"]
  expect holdings(tab, :owner)
    == ["Owned outright", "Worldwide All languages · All formats At any time"]
  expect left_to_sell(tab, :owner)
    == ["From 1 Jan 2028", "Exclusive or not", "1 Mar 2027 – 31 Dec 2027", "Non-exclusive only"]
}

test "a false promise does stop those who have the right from the agency" {
  tab = open_question(one_owner(false_promise[..] + by_kyoto))
  expect verdicts(tab, [:kyoto, :nara, :owner, :osaka, :tokyo]) == "disputed disputed yes yes yes"
  expect problems(tab) == [
    "Sold twice", all_year, "#2 Tokyo", "#4 Kyoto",
    "Rival grants", all_year, "#2 Tokyo", "#5 Nara",
    "No exclusive to give", all_year, "#2 Tokyo",
  ]
  expect left_to_sell(tab, :kyoto).is_empty()
}

test "an agency that does have the exclusive shuts out the owner's buyer too" {
  tab = open_question(one_owner([sale(:owner, :agency, to_sell_exclusively)] + false_promise[1..]))
  expect verdicts(tab, [:tokyo, :osaka, :owner, :agency]) == "yes disputed no no"
  expect problems(tab) == [
    "Sold twice", all_year, "#1 Agency", "#3 Osaka",
    "Rival grants", all_year, "#2 Tokyo", "#3 Osaka",
  ]
}

test "a second route doesn't free the agency's other buyer, until the agency's grant ends" {
  tab = open_question(
    one_owner(false_promise[..] + [sale(:agency, :osaka, to_use, last: "2027-03-01")])
  )
  expect verdicts(tab, [:owner, :osaka]) == "yes disputed"
  expect findings(tab)[0] == "Promised to Tokyo alone in #2, by a seller with no exclusive to give"
  expect verdicts(tab, [:owner, :osaka], date: "2027-03-02") == "yes yes"
}

test "an exclusive that's backed for half the year shuts out the owner's buyer for that half" {
  tab = open_question(
    one_owner(false_promise[..] + [sale(:owner, :agency, to_sell_exclusively, last: "2027-06-30")])
  )
  expect verdicts(tab, [:owner, :osaka], date: "2027-06-30") == "no disputed"
  expect verdicts(tab, [:owner, :osaka], date: "2027-07-01") == "yes yes"
  expect problems(tab)[4..] == [
    "Rival grants",
    "Germany German · Print 1 Jan 2027 – 30 Jun 2027 (181 days)",
    "#2 Tokyo",
    "#3 Osaka",
    "No exclusive to give",
    "Germany German · Print 1 Jul 2027 – 31 Dec 2027 (184 days)",
    "#2 Tokyo",
  ]
}

fn end_from_march(tab: BrowserTab, numbers: [Int]) {
  for number in numbers {
    start_ending(tab, "Contract {number}", "2027-03-01")
    tab.click("End contract")
  }
}

test "an exclusive that's sold, bought back and sold again is unclear until the old ones end" {
  tab = open_question(one_owner(sold_again))
  expect verdicts(tab, [:owner, :agency]) == "disputed no"
  expect verdicts(tab, [:owner], date: "2027-02-28") == "yes"
  expect problems(tab) == [
    "Order unclear",
    "Germany German · Print 1 Mar 2027 – 31 Dec 2027 (306 days)",
    "#1 Agency",
    "#3 Agency",
  ]
  end_from_march(tab, [1, 2])
  expect problems(tab).is_empty()
  expect verdicts(tab, [:owner, :agency]) == "no yes"
}

test "an older licence gives no yes to a party that granted its exclusive back" {
  tab = open_question(one_owner([
    sale(:owner, :agency, to_use, last: "2027-06-30"),
    sale(:owner, :agency, to_sell_exclusively),
    sale(:agency, :owner, to_use_alone),
  ]))
  expect verdicts(tab, [:owner, :agency]) == "disputed disputed"
  expect verdicts(tab, [:owner, :agency], date: "2027-07-01") == "yes no"
  expect problems(tab) == [
    "Order unclear",
    "Germany German · Print 1 Jan 2027 – 30 Jun 2027 (181 days)",
    "#1 Agency",
    "#2 Agency",
  ]
  expect left_to_sell(tab, :owner) == ["From 1 Jan 2028", "Exclusive or not"]
  expect left_to_sell(tab, :agency).is_empty()
}

test "two grants back of one sale aren't unclear" {
  tab = open_question(one_owner([
    sale(:owner, :agency, to_sell_exclusively),
    sale(:agency, :owner, to_use_alone),
    sale(:agency, :owner, to_use),
  ]))
  expect verdicts(tab, [:owner, :agency]) == "yes no" and problems(tab).is_empty()
}

// README.md gives this and the next among its limits.
test "an older licence further round a circle gives a wrong yes, until it's ended" {
  tab = open_question(one_owner([
    sale(:agency, :tokyo, to_use),
    sale(:owner, :agency, to_sell_exclusively),
    sale(:agency, :tokyo, to_sell_exclusively),
    sale(:tokyo, :owner, to_sell_exclusively),
  ]))
  expect verdicts(tab, [:owner, :agency, :tokyo]) == "yes no yes" and problems(tab).is_empty()
  end_from_march(tab, [1])
  expect verdicts(tab, [:owner, :agency, :tokyo]) == "yes no no"
}

test "a resale that gets back to the first buyer gives a wrong yes, until the old two are ended" {
  tab = open_question(one_owner([
    sale(:owner, :agency, to_sell_exclusively),
    sale(:agency, :owner, to_sell_exclusively),
    sale(:owner, :tokyo, to_sell_exclusively),
    sale(:tokyo, :agency, to_sell_exclusively),
  ]))
  expect verdicts(tab, [:owner]) == "yes" and problems(tab)[0] == "Sold twice"
  end_from_march(tab, [1, 2])
  expect verdicts(tab, [:owner, :agency, :tokyo]) == "no yes no"
}

test "a yes for the rest of Africa says to check the countries, and a no doesn't" {
  tab = open_question(one_owner([english_web_sale(:owner, :accra, to_use, "AF+")]))
  expect verdicts(tab, [:accra]) == "yes" and cautions(tab) == [rest_of_africa_caution]
  expect verdicts(tab, [:accra], date: "2028-01-01") == "no" and cautions(tab).is_empty()
}

test "a yes for all of Africa, or for Nigeria, needs no checking" {
  tab = open_question(one_owner([english_web_sale(:owner, :accra, to_use, "MA EG NG KE ZA AF+")]))
  expect findings(tab)[1] == "Africa English · Web 1 Mar 2027 (1 day)"
  expect verdicts(tab, [:accra]) == "yes" and cautions(tab).is_empty()
  tab.press_in(css("#ask-territories"), "backspace")
  pick(tab, "ask-territories", "Nigeria")
  expect findings(tab)[1] == "Nigeria English · Web 1 Mar 2027 (1 day)"
  expect verdicts(tab, [:accra]) == "yes" and cautions(tab).is_empty()
}

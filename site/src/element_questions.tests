// What May it run? says of a work with two owners.
import test_tabs { BrowserTab, css, open_tab }
import ./kit/steps { answer, ask, findings, open_work, pick, problems, tick, ticked }
import ./kit/works { sale, short_photographs, two_owners }
import ./rules/contract { to_sell, to_sell_exclusively, to_use, to_use_alone }

with test_tabs

fn marked(tab: BrowserTab, verdict: Str) -> List<Text> {
  tab.texts(css(".place:has([data-verdict={verdict}]) strong"))
}

test "a title may run the piece while it has both elements, and the route of each is shown" {
  tab = open_work(two_owners(short_photographs))
  ask(tab, :fernweh)
  expect ticked(tab, "aside") == ["Text", "Photographs"]
  expect answer(tab) == ["Yes, Fernweh may run it."]
  expect findings(tab) == [
    "Clear to run",
    "Text and Photographs",
    "Germany German · Print 1 Mar 2027 (1 day)",
    "The rights come through",
    "#1 Writer → Group Text",
    "#2 Photographer → Group Photographs",
    "#3 Group → Fernweh Text and Photographs",
  ]
}

test "once the photographs run out, the text alone may run, and the cards follow the choice" {
  tab = open_work(two_owners(short_photographs))
  ask(tab, :fernweh, date: "2027-07-01")
  expect answer(tab) == ["No, Fernweh may not run it.", "Text alone may run."]
  expect findings(tab)[..3]
    == ["These don't reach Fernweh", "Photographs", "Germany German · Print 1 Jul 2027 (1 day)"]
  expect marked(tab, "yes").is_empty()
  tick(tab, "aside", "Photographs")
  expect answer(tab) == ["Yes, Fernweh may run it."] and marked(tab, "yes") == ["Group", "Fernweh"]
  expect tab.texts(css(".label:not(.dim) .tag")) == ["#1", "#3"]
  tick(tab, "aside", "Text")
  expect tab.is_visible("Choose at least one element.") and tab.count(css("[data-verdict]")) == 0
}

test "only the days that are clear for both are clear" {
  tab = open_work(two_owners(short_photographs))
  ask(tab, :fernweh, date: "2027-06-01")
  tab.type("Through (optional)", "2027-07-31")
  expect answer(tab) == ["Only in part.", "Text alone may run."]
  expect tab.texts(css(".clear li"))
    == ["Germany German · Print 1 Jun 2027 – 30 Jun 2027 (30 days)"]
}

test "the text in one country and the photographs in another make a no" {
  tab = open_work(two_owners([
    sale(:writer, :group, to_sell_exclusively, of: :text),
    sale(:photographer, :group, to_sell_exclusively, of: :photographs, places: "AT"),
    sale(:photographer, :rival, to_use_alone, of: :photographs),
  ]))
  expect problems(tab).is_empty()
  ask(tab, :group)
  pick(tab, "ask-territories", "Austria")
  expect answer(tab)
    == ["No, Group may not run it.", "None of these elements would get a yes alone."]
  expect findings(tab)[..5] == [
    "These don't reach Group",
    "Text",
    "Austria German · Print 1 Mar 2027 (1 day)",
    "Photographs",
    "Germany German · Print 1 Mar 2027 (1 day)",
  ]
}

test "a dispute over the photographs is a dispute over the piece" {
  tab = open_work(
    two_owners(
      short_photographs
        + [sale(:photographer, :rival, to_use_alone, of: :photographs, first: "2027-06-01")]
    )
  )
  ask(tab, :fernweh, date: "2027-06-15")
  expect answer(tab) == ["Not safely. It's disputed.", "Text alone may run."]
  expect findings(tab)[..2] == ["Exclusive to Rival, under #4", "Photographs"]
}

test "an exclusive for both is real for the text and false for the photographs" {
  tab = open_work(
    two_owners(
      short_photographs
        + [sale(:group, :rival, to_use_alone, of: :both, first: "2027-03-01", last: "2027-03-31")]
    )
  )
  ask(tab, :fernweh)
  expect marked(tab, "yes") == ["Rival"] and marked(tab, "disputed") == ["Fernweh"]
  expect tab.texts(css(".blocked :is(h3, h4)")) == [
    "Exclusive to Rival, under #4",
    "Text",
    "Promised to Rival alone in #4, by a seller with no exclusive to give",
    "Photographs",
  ]
  ask(tab, :group)
  expect answer(tab)[0] == "No, Group may not run it."
  expect findings(tab)[..2] == ["Signed away to Rival, in #4", "Text and Photographs"]
}

test "an unclear order is a reason only for the element that was bought back" {
  tab = open_work(two_owners([
    sale(:writer, :fernweh, to_sell_exclusively, of: :text),
    sale(:fernweh, :writer, to_use_alone, of: :both),
    sale(:writer, :fernweh, to_use, of: :text),
    sale(:photographer, :fernweh, to_sell, of: :photographs),
  ]))
  ask(tab, :writer)
  expect answer(tab) == ["Not safely. It's disputed.", "Photographs alone may run."]
  expect tab.texts(css(".blocked :is(h3, h4)"))
    == ["Order unclear between #1, #3 and a buy-back", "Text"]
}

test "another work starts with all its elements chosen" {
  tab = open_tab("/")
  tab.type("Work", "The Salt Harvest")
  ask(tab, :fernweh)
  tick(tab, "aside", "Text")
  tab.type("Work", "The Last Ice Road")
  expect answer(tab) == ["Yes, Fernweh may run it."]
  tab.type("Work", "The Salt Harvest")
  expect ticked(tab, "aside") == ["Text", "Photographs"]
}

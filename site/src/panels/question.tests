import random
import test_tabs { BrowserTab, css, open_blank_tab, open_tab, wait }
import time { Date }
import ../kit/steps { answer, findings, leave_text, pick, press_keys }
import ../rules/wording

with test_tabs

fn asking() -> BrowserTab {
  tab = open_tab("/")
  tab.click("May it run?")
  tab
}

// A test starts at 09:00 UTC, which is 23:00 there.
fn asking_an_hour_before_midnight() -> BrowserTab {
  tab = open_blank_tab()
  tab.set_time_zone("Pacific/Kiritimati")
  tab.visit("/")
  tab.set_frame_rate(1)
  tab.click("May it run?")
  tab
}

test "a title may run the work in its own market, and the route is shown" {
  tab = asking()
  expect answer(tab) == ["Yes, Fernweh may run it."]
  expect findings(tab) == [
    "Clear to run",
    "Germany, Austria, Switzerland German · Print, Web 1 Mar 2027 (1 day)",
    "The rights come through",
    "#1 Ingrid Solheim → Meridian Media",
    "#3 Meridian Media → Fernweh",
  ]
  expect tab.texts(css(".place:has([data-verdict=yes]) strong")) == ["Fernweh"]
  expect tab.texts(css(".label:not(.dim) .tag")) == ["#1", "#3"]
}

test "a run that outlasts the term and meets a rival is split to the day" {
  tab = asking()
  tab.type("On", "2027-12-31")
  tab.type("Through (optional)", "2028-01-02")
  expect answer(tab) == ["Only in part."]
  expect findings(tab)[..4] == [
    "These don't reach Fernweh",
    "Germany, Austria, Switzerland German · Print, Web 1 Jan 2028 – 2 Jan 2028 (2 days)",
    "Exclusive to Alpenblick, under #4",
    "Austria, Switzerland German · Print 31 Dec 2027 (1 day)",
  ]
}

test "the same question can be put for another party by its card" {
  tab = asking()
  tab.click("Meridian Media")
  expect answer(tab) == ["No, Meridian Media may not run it."]
  expect findings(tab)[0] == "Signed away to Fernweh, in #3"
}

test "a right that was sold twice is disputed" {
  tab = asking()
  tab.type("Party", "Alpenblick")
  tab.type("On", "2027-11-01")
  expect answer(tab) == ["Not safely. It's disputed."]
}

test "a territory is found by its code" {
  tab = asking()
  pick(tab, "ask-territories", "it")
  expect findings(tab)[1] == "Italy German · Print, Web 1 Mar 2027 (1 day)"
}

test "a name that's typed but not picked gets no verdict, until it's cleared or picked" {
  tab = asking()
  tab.type("Work", "The Salt Harvest")
  leave_text(tab, "ask-territories", "France")
  expect answer(tab).is_empty() and tab.count(css("[data-verdict]")) == 0
  expect tab.is_visible("“France” in Territories isn't picked. Pick it, or clear it.")
  leave_text(tab, "ask-territories", "")
  expect answer(tab) == ["Yes, Fernweh may run it."]
    and tab.count(css(".place [data-verdict]")) == 5
  pick(tab, "ask-territories", "France")
  expect answer(tab) == ["Only in part.", "None of these elements would get a yes alone."]
}

test "a question that's unfinished gets advice and no verdict" {
  tab = asking()
  tab.type("Through (optional)", "2027-02-28")
  expect tab.is_visible("The last day can't be before the first.") and answer(tab).is_empty()
  tab.press_in(css("#ask-languages"), "backspace")
  expect tab.is_visible("Choose at least one language.") and tab.count(css("[data-verdict]")) == 0
}

test "a date that's being corrected keeps its other parts" {
  tab = asking()
  tab.press_in("On", "backspace")
  expect tab.is_visible("Enter the first day.")
  tab.press("5")
  expect tab.value("On") == "2027-05-01" and findings(tab)[1].contains("1 May 2027")
}

test "a group that has granted an exclusive back to the owner may not run it there" {
  tab = asking()
  tab.type("Work", "A City That Plans in Centuries")
  expect answer(tab) == ["Yes, Longitude may run it."]
  expect tab.texts(css(".route li")) == ["#2 Meridian Media → Longitude"]
  tab.click("Meridian Media")
  expect answer(tab) == ["No, Meridian Media may not run it."]
  expect findings(tab)[..2] == [
    "Signed away to Longitude, in #2",
    "United Kingdom, Ireland English · All formats 1 Mar 2027 (1 day)",
  ]
}

test "a run through 31 June gets no yes for its first day alone" {
  tab = asking()
  press_keys(tab, "Through (optional)", "0 6 3 1 2 0 2 8")
  expect answer(tab).is_empty() and tab.count(css("[data-verdict]")) == 0
  expect tab.is_visible("The last day isn't a date. Correct it, or clear it.")
  tab.type("Through (optional)", "2028-06-30")
  expect answer(tab) == ["Only in part."]
}

test "a mistyped last day stays in the question, whatever is clicked next" {
  tab = asking()
  press_keys(tab, "Through (optional)", "0 6 3 1 2 0 2 7")
  for target in ["All other formats", "Meridian Media", "Fernweh", "All other formats"] {
    tab.click(target)
    expect tab.count(css("[data-verdict]")) == 0
  }

  press_keys(tab, "Through (optional)", "right 3 0")
  expect findings(tab)[1].ends_with("1 Mar 2027 – 30 Jun 2027 (122 days)")
}

test "a question that's left open overnight shows the day that it's answered for" {
  tab = asking_an_hour_before_midnight()
  wait(71m)
  expect findings(tab)[1].ends_with("2 Mar 2027 (1 day)") and tab.value("On") == "2027-03-02"
}

table Day | label: Str {
  first   | "On"
  last    | "Through (optional)"
}

table Slip    | keys: Str {
  half_typed  | "backspace 0 6"
  no_such_day | "0 6 3 1 2 0 2 7"
  short_year  | "0 6 1 5 2 7"
}

type Step = enter(Day, month: Int) | mistype(Day, Slip) | clear(Day) | leave | sleep

const edits: List<Step> = Day.all.flat_map(field => {
  [Step.enter(field, 4), :enter(field, 8), :clear(field), :leave]
    + Slip.all.map(slip => Step.mistype(field, slip))
})

// What a person reads in the two fields. It's none unless they make a run of days.
fn days_on_screen(tab: BrowserTab) -> Text? {
  if tab.count(css(".asking input:invalid")) > 0 { return none }
  first = try Date.parse(tab.value(Day.first.label))
  last = Date.parse(tab.value(Day.last.label)) else first
  if last < first { return none }
  (from, to) = (wording.day(first.day_number()), wording.day(last.day_number()))
  if first == last { from } else { "{from} – {to}" }
}

// Fernweh is clear on all of these days, so its answer has one line, with all that was asked.
test "there's an answer just when the fields show some days, and it's for those" {
  set_time_limit(120s)
  seed = each(0..3)
  var rng = random.new(seed), steps = edits + edits
  rng.shuffle(edit steps)
  steps.insert(seed, :sleep)
  tab = asking_an_hour_before_midnight()
  for step in steps {
    match step {
      :enter(field, month) => tab.type(field.label, "2027-0{month}-15")
      :mistype(field, slip) => {
        tab.focus("Party")
        press_keys(tab, field.label, slip.keys)
      }
      :clear(field) => tab.type(field.label, "")
      :leave => for panel in ["Holdings", "May it run?"] { tab.click(panel) }
      :sleep => wait(71m)
    }

    answered = tab.texts(css(".clear li span:last-child")).map(it => "{it.cut_text(" (").0}")
    expect answered.first() == days_on_screen(tab)
    expect (tab.count(css("[data-verdict]")) > 0) == (answered.size == 1)
  }
}

type ListStep = type_name | type_spaces | pick_name | choose_card | open_contract | leave

test "there's a verdict just when no list has text left in it" {
  set_time_limit(120s)
  lists = [("territories", "France"), ("languages", "French"), ("formats", "App")]
  var rng = random.new(each(0..3))
  var shuffled = ListStep.all.flat_map(step => lists.map(list => (step, list)))
  rng.shuffle(edit shuffled)
  tab = asking()
  for (step, (list, name)) in shuffled {
    match step {
      :type_name => leave_text(tab, "ask-{list}", name)
      :type_spaces => leave_text(tab, "ask-{list}", " \u{a0}")
      :pick_name => pick(tab, "ask-{list}", name)
      :choose_card => tab.click("Boussole")
      :open_contract => for target in ["Contract 3", "Back"] { tab.click(target) }
      :leave => for panel in ["Holdings", "May it run?"] { tab.click(panel) }
    }

    left = lists.filter(it => tab.value(css("#ask-{it.0}")) == it.1).map(it => it.1)
    expect left.all(text => tab.count(css("aside .alert"), showing: "“{text}”") == 1)
    expect tab.count(css("[data-verdict]")) == if left.is_empty() { 11 } else { 0 }
  }
}

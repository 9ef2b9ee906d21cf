// What May it run? makes of its fields, as they're filled in with slips or are left overnight.
import random
import test_tabs { BrowserTab, css, open_blank_tab, open_tab, wait }
import time { Date }
import ../kit/steps { findings, leave_text, pick, press_keys }
import ../rules/wording

with test_tabs

// A test starts at 09:00 UTC, which is 23:00 there.
fn asking_an_hour_before_midnight() -> BrowserTab {
  tab = open_blank_tab()
  tab.set_time_zone("Pacific/Kiritimati")
  tab.visit("/")
  tab.set_frame_rate(1)
  tab.click("May it run?")
  tab
}

test "a question that's left open overnight shows the day that it's answered for" {
  tab = asking_an_hour_before_midnight()
  wait(71m)
  expect findings(tab)[1].ends_with("2 Mar 2027 (1 day)") and tab.value("On") == "2027-03-02"
}

table Day | label: Str {
  first   | "On"
  last    | "Through (optional)"
}

table Slip    | keys: Str {
  half_typed  | "backspace 0 6"
  no_such_day | "0 6 3 1 2 0 2 7"
  short_year  | "0 6 1 5 2 7"
}

type Step = enter(Day, month: Int) | mistype(Day, Slip) | clear(Day) | leave | sleep

const edits: List<Step> = Day.all.flat_map(field => {
  [Step.enter(field, 4), :enter(field, 8), :clear(field), :leave]
    + Slip.all.map(slip => Step.mistype(field, slip))
})

// What a person reads in the two fields. It's none unless they make a run of days.
fn days_on_screen(tab: BrowserTab) -> Text? {
  if tab.count(css(".asking input:invalid")) > 0 { return none }
  first = try Date.parse(tab.value(Day.first.label))
  last = Date.parse(tab.value(Day.last.label)) else first
  if last < first { return none }
  (from, to) = (wording.day(first.day_number()), wording.day(last.day_number()))
  if first == last { from } else { "{from} – {to}" }
}

// Fernweh is clear on all of these days, so its answer has one line, with all that was asked.
test "there's an answer just when the fields show some days, and it's for those" {
  set_time_limit(120s)
  seed = each(0..3)
  var rng = random.new(seed), steps = edits + edits
  rng.shuffle(edit steps)
  steps.insert(seed, :sleep)
  tab = asking_an_hour_before_midnight()
  for step in steps {
    match step {
      :enter(field, month) => tab.type(field.label, "2027-0{month}-15")
      :mistype(field, slip) => {
        tab.focus("Party")
        press_keys(tab, field.label, slip.keys)
      }
      :clear(field) => tab.type(field.label, "")
      :leave => for panel in ["Holdings", "May it run?"] { tab.click(panel) }
      :sleep => wait(71m)
    }

    answered = tab.texts(css(".clear li span:last-child")).map(it => "{it.cut_text(" (").0}")
    expect answered.first() == days_on_screen(tab)
    expect (tab.count(css("[data-verdict]")) > 0) == (answered.size == 1)
  }
}

type ListStep = type_name | type_spaces | pick_name | choose_card | open_contract | leave

test "there's a verdict just when no list has text left in it" {
  set_time_limit(120s)
  lists = [("territories", "France"), ("languages", "French"), ("formats", "App")]
  var rng = random.new(each(0..3))
  var shuffled = ListStep.all.flat_map(step => lists.map(list => (step, list)))
  rng.shuffle(edit shuffled)
  tab = open_tab("/")
  tab.click("May it run?")
  for (step, (list, name)) in shuffled {
    match step {
      :type_name => leave_text(tab, "ask-{list}", name)
      :type_spaces => leave_text(tab, "ask-{list}", " \u{a0}")
      :pick_name => pick(tab, "ask-{list}", name)
      :choose_card => tab.click("Boussole")
      :open_contract => for target in ["Contract 3", "Back"] { tab.click(target) }
      :leave => for panel in ["Holdings", "May it run?"] { tab.click(panel) }
    }

    left = lists.filter(it => tab.value(css("#ask-{it.0}")) == it.1).map(it => it.1)
    expect left.all(text => tab.count(css("aside .alert"), showing: "“{text}”") == 1)
    expect tab.count(css("[data-verdict]")) == if left.is_empty() { 11 } else { 0 }
  }
}

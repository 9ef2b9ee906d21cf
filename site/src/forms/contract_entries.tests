// Fills in the contract form in a random order, with slips, and keeps a note of what was entered.
import random
import test_tabs { BrowserTab, css, open_tab }
import ../kit/steps { leave_text, pick, press_keys, start_editing }
import ../kit/works { day }
import ../rules/block { Block, calendar_end }
import ../rules/catalog { Axis }
import ../rules/contract { Contract }
import ../rules/sample
import ../rules/work { Library }

with test_tabs

table Day | label: Str {
  first   | "First day"
  last    | "Last day, if any"
}

// `value` is what the browser makes of the field afterward.
table Slip    | keys: Str           | value: Str {
  half_typed  | "backspace right 6" | ""
  no_such_day | "0 6 3 1 2 0 2 7"   | ""
  short_year  | "0 6 1 5 2 7"       | "0027-06-15"
  long_year   | "0 6 1 5 2 0 2 7 7" | "20277-06-15"
}

type Typed = date(Text) | slip(Slip) | blank
type Aside = map | format | all_but | switch
type Step = enter(Day, Typed) | leave(Axis, Text) | aside(Aside) | save

// `days` and `texts` are in the order of Day and Axis. `scope` has what's been picked.
data Entered { days: List<Typed>, texts: List<Text> = ["", "", ""], scope: Block }

const day_steps: List<Step> = Day.all.flat_map(field => {
  dates = ["2027-04-15", "2027-08-15"].map(date => Typed.date(date))
  (dates + [Typed.blank] + Slip.all.map(slip => Typed.slip(slip))).map(it => Step.enter(field, it))
})

const text_steps: List<Step> = Axis.all.flat_map(axis => {
  [
    Step.leave(axis, axis.entries()[0].name),
    :leave(axis, "xyz "),
    :leave(axis, "  "),
    :leave(axis, ""),
  ]
})

const other_steps: List<Step> =
  Aside.all.flat_map(aside => [Step.aside(aside), :aside(aside), :save])

// Whatever has happened, it can be put right and saved.
const last_steps: List<Step> = Axis.all.map(axis => Step.leave(axis, ""))
  + [Step.enter(:first, :date("2027-02-01")), :enter(:last, :blank), :save]

fn Entered.take_step(edit self, tab: BrowserTab, step: Step) {
  match step {
    :enter(field, typed) => {
      @days[Int(field)] = typed
      tab.focus("Seller")
      match typed {
        :date(date) => tab.type(field.label, date)
        :slip(slip) => press_keys(tab, field.label, slip.keys)
        :blank => tab.type(field.label, "")
      }
    }
    :leave(axis, text) => {
      @texts[Int(axis)] = text
      leave_text(tab, axis.label.lower_ascii(), text)
    }
    :aside(:map) => {
      tab.click("Italy")
      @scope.territories = @scope.territories.toggled(Axis.territory.known("IT").first())
    }
    :aside(:format) => {
      left = Axis.format.whole().without(@scope.formats).first()
      pick(tab, "formats", Axis.format.entries()[left].name)
      @texts[Int(Axis.format)] = ""
      @scope.formats = @scope.formats.toggled(left)
    }
    :aside(:all_but) => {
      tab.click("All other languages")
      @scope.languages = Axis.language.whole().without(@scope.languages)
    }
    :aside(:switch) => tab.click("Exclusive")
    :save => {
      before = saved(tab)
      tab.press_in("First day", "enter")
      expect saved(tab).scope == (@block() else before.scope)
      expect tab.count(css("dialog")) == if @block() is none { 1 } else { 0 }
      if @block() is not none {
        tab.click("Edit")
        @texts.fill("")
      }
    }
  }
}

// It's none if there's nothing that could be saved.
fn Entered.block(self) -> Block? {
  if not @texts.all(it => it.is_blank()) { return none }
  :date(first) = @days[0] else return none
  last = match @days[1] {
    :date(date) => day(date)
    :blank => calendar_end
    :slip(_) => return none
  }

  if day(first) > last { none } else { Block { ..@scope, first: day(first), last } }
}

fn Entered.check(self, tab: BrowserTab) {
  for field in Day.all {
    typed = @days[Int(field)]
    expect tab.value(field.label) == match typed {
      :date(date) => date
      :slip(slip) => slip.value
      :blank => ""
    }

    // Only this tells a field that's half typed from a blank one.
    is_refused = tab.count(css("dialog label:nth-child({Int(field) + 1}) [type=date]:invalid")) > 0
    expect tab.value(field.label) != "" or is_refused == (typed is :slip(_))
    expect tab.has_text(css(".check"), "The {field.name} day isn't a date") == (typed is :slip(_))
  }

  for axis in Axis.all {
    text = @texts[Int(axis)]
    expect tab.value(css("#{axis.label.lower_ascii()}")) == text
    expect tab.has_text(css(".check"), "“{text.trim()}” in {axis.label}") == not text.is_blank()
  }

  expect tab.is_enabled("Save contract") == (@block() is not none)
  expect (tab.count(css(".check :is(.finding, .success)")) > 0) == (@block() is not none)
}

fn saved(tab: BrowserTab) -> Contract {
  text = tab.stored(:unsent, "library") else return sample.library(2027).works[0].contracts[2]
  Library.read(text).works[0].contracts[2]
}

test "the fields keep what's entered, and the form checks and saves just that" {
  set_time_limit(120s)
  seed = each(0..4)
  var rng = random.new(seed), shuffled = day_steps + other_steps

  // Left text stops so many saves that some runs go without it.
  if seed % 2 == 1 { shuffled += text_steps }
  rng.shuffle(edit shuffled)
  tab = open_tab("/")
  start_editing(tab, "Contract 3")
  var entered = Entered {
    days: [:date("2027-01-01"), :date("2027-12-31")],
    scope: saved(tab).scope,
  }

  for step in shuffled + last_steps {
    entered.take_step(tab, step)
    entered.check(tab)
  }
}

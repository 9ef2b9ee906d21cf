// The steps that page tests share, and how they read the page back. Today is 1 March 2027.
import json
import test_tabs { BrowserTab, TabStorageArea, css, open_tab }
import ../rules/work { Library, Work }
import ./works { Who }

// Opens the page in a browser that has this text saved as its works.
pub fn open_with(text: Str, area: TabStorageArea = :unsent) -> BrowserTab {
  tab = open_tab("/")
  tab.store(area, "library", text, is_heard: false)
  tab.reload()
  tab
}

pub fn open_work(work: Work) -> BrowserTab { open_with(json.encode(Library { works: [work] })) }

// Opens May it run? on the market that the work's first buyer has.
pub fn open_question(work: Work) -> BrowserTab {
  tab = open_work(work)
  ask(tab, Who.all[work.contracts[0].buyer])
  tab
}

// Chooses an item of the ⋯ menu.
pub fn choose(tab: BrowserTab, item: Str) {
  tab.click("Works")
  tab.click(item)
}

pub fn delete_open_work(tab: BrowserTab) {
  choose(tab, "Delete this work")
  tab.click("Delete work")
}

// No contract covers it, and the list of elements is left open.
pub fn add_element(tab: BrowserTab, name: Str, owner: Str) {
  choose(tab, "Elements…")
  tab.click("Add element")
  tab.type("Name", name)
  tab.type("Owner", owner)
  tab.click("Save element")
}

pub fn import_file(tab: BrowserTab, contents: [u8]) {
  tab.add_file("works.json", "application/json", contents)
  tab.type(css("input[type=file]"), "works.json")
}

pub fn titles(tab: BrowserTab) -> List<Text> { tab.texts(css("select[aria-label=Work] option")) }

// Adds a chip to a field of territories, languages or formats.
pub fn pick(tab: BrowserTab, field: Str, name: Str) {
  tab.type(css("#{field}"), name)
  tab.press("enter")
}

// Adds a chip to each of the contract form's three lists.
pub fn fill_in(tab: BrowserTab, territory: Str, language: Str, format: Str) {
  pick(tab, "territories", territory)
  pick(tab, "languages", language)
  pick(tab, "formats", format)
}

pub fn chips(tab: BrowserTab, within: Str) -> List<Text> {
  tab.texts(css("{within} .chip")).map(it => "{it.replace("×", "").trim()}")
}

// Types in such a list, and moves on without picking anything.
pub fn leave_text(tab: BrowserTab, field: Str, text: Str) {
  tab.type(css("#{field}"), text)
  tab.press("tab")
}

// The keys have spaces between them. In a date, they start at the month.
pub fn press_keys(tab: BrowserTab, field: Str, keys: Str) {
  tab.focus(field)
  for key in keys.words() { tab.press(key) }
}

// Ticks or unticks an element in May it run?, Left to sell or a dialog.
pub fn tick(tab: BrowserTab, within: Str, element: Str) {
  tab.click(css("{within} .element-ticks label", text: element))
}

pub fn ticked(tab: BrowserTab, within: Str) -> List<Text> {
  tab.texts(css("{within} .element-ticks label:has(:checked)"))
}

pub fn start_editing(tab: BrowserTab, contract: Str) {
  tab.click(contract)
  tab.click("Edit")
}

pub fn start_ending(tab: BrowserTab, contract: Str, date: Str) {
  tab.click(contract)
  tab.click("End early")
  tab.type("First day without it", date)
}

// Ticks the box in End early, and ends this many contracts.
pub fn end_all(tab: BrowserTab, count: Int) {
  tab.click("Also end the contracts that fall with it")
  tab.click("End {count} contracts")
}

pub fn falling(tab: BrowserTab) -> List<Text> { tab.texts(css(".falling li")) }

// The number of each contract that's ended, and the day, as its label gives them.
pub fn ended(tab: BrowserTab) -> List<Text> {
  tab.texts(css(".label.ended")).map(it => "{it.cut(' ').0} {it.cut_text("Ended from ").1 else ""}")
}

// The headings, elements and rights that are listed.
pub fn findings(tab: BrowserTab, within: Str = "aside") -> List<Text> {
  tab.texts(css("{within} .finding :is(h3, h4, li)"))
}

// Each problem's heading, elements, rights and contracts.
pub fn problems(tab: BrowserTab) -> List<Text> {
  close_contract(tab)
  tab.click(css("aside [role=tab]:first-of-type"))
  tab.texts(css(".problem :is(h3, h4, li, .terms button)"))
}

pub fn cautions(tab: BrowserTab) -> List<Text> { tab.texts(css(".caution")) }

// Turns Holdings or May it run? to this party.
pub fn show(tab: BrowserTab, panel: Str, who: Who) {
  close_contract(tab)
  tab.click(panel)
  tab.type("Party", who.label)
}

pub fn holdings(tab: BrowserTab, who: Who) -> List<Text> {
  show(tab, "Holdings", who)
  findings(tab)
}

// The first question is about the market of the party's first contract, and later ones keep that.
pub fn ask(tab: BrowserTab, who: Who, date: Str = "2027-03-01") {
  show(tab, "May it run?", who)
  tab.type("On", date)
}

// What May it run? says, and then what may run alone. It's empty if there's no verdict.
pub fn answer(tab: BrowserTab) -> List<Text> { tab.texts(css(".verdict, .alone")) }

// Asks about each of them in turn, and gives the verdicts a word each, as in "yes no disputed".
pub fn verdicts(tab: BrowserTab, parties: [Who], date: Str = "2027-03-01") -> Text {
  parties
    .map(who => {
      ask(tab, who, date: date)
      tab.attribute(css(".verdict"), "data-verdict") else panic("there's a verdict")
    })
    .join(" ")
}

// The days and the basis of each offer for Germany, in German and in print, from today.
pub fn left_to_sell(tab: BrowserTab, who: Who) -> List<Text> {
  for target in ["Diagram", "Left to sell"] { tab.click(target) }
  for (field, choice) in [("Seller", who.label), ("Language", "German"), ("Format", "Print")] {
    tab.type(field, choice)
  }

  tab.click(css(".sheet .tile", text: "DE"))
  tab.texts(css("tbody td:nth-child(4), tbody td:nth-child(5)"))
}

fn close_contract(tab: BrowserTab) {
  if tab.is_visible("Back") { tab.click("Back") }
}

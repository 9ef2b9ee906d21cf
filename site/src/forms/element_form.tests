import test_tabs { BrowserTab, css, open_tab }
import ../kit/steps {
  add_element, answer, ask, choose, import_file, open_work, problems, start_editing, tick,
}
import ../kit/works { short_photographs, two_owners }
import ../rules/work { samples_before_elements }

with test_tabs

fn press(tab: BrowserTab, button: Str) {
  choose(tab, "Elements…")
  tab.click(button)
}

fn elements(tab: BrowserTab) -> List<Text> { tab.texts(css("dialog .list li")) }

test "an older file opens with one element, and a second is covered by just what's ticked" {
  tab = open_work(two_owners(short_photographs))
  import_file(tab, samples_before_elements)
  before = tab.texts(css(".problem h3"))
  expect before == ["Sold twice", "Never acquired", "Never acquired", "Can't be passed on"]
  tab.click("Add party")
  tab.type("Name", "Writer")
  tab.click("Save party")
  choose(tab, "Elements…")
  expect elements(tab) == ["Photographs Owned by Ingrid Solheim"]
  tab.click("Add element")
  expect tab.count(css("dialog [type=checkbox]")) == 10
    and tab.count(css("dialog input:checked")) == 0
  tab.type("Name", "Text")
  tab.type("Owner", "Writer")
  for number in [3, 4, 4] { tab.click(css("dialog [aria-label^='#{number} ']")) }
  for target in ["Save element", "Close"] { tab.click(target) }
  expect tab.texts(css(".problem h3")) == before[..1] + ["Never acquired"] + before[1..]
  expect problems(tab)[5..9] == [
    "Never acquired",
    "Text",
    "Germany, Austria, Switzerland German · Print, Web 1 Jan 2027 – 31 Dec 2027 (365 days)",
    "#3 Fernweh",
  ]
  ask(tab, :fernweh)
  expect answer(tab) == ["No, Fernweh may not run it.", "Photographs alone may run."]
}

test "an element needs an owner and a name of its own" {
  tab = open_work(two_owners(short_photographs))
  press(tab, "Add element")
  tab.type("Name", "Map")
  expect tab.is_disabled("Save element")
  tab.type("Owner", "Writer")
  for name in [" ", " text "] {
    tab.type("Name", name)
    expect tab.is_disabled("Save element")
  }

  expect tab.is_visible("Another element has that name.")
  tab.type("Name", " Map ")
  tab.press_in("Name", "enter")
  expect elements(tab)[2..] == ["Map Owned by Writer"]
  expect tab.texts(css(".party small"))[..2] == ["Owns Text and Map", "Owns Photographs"]
}

test "an element is renamed and reassigned in one step, which Undo takes back" {
  tab = open_work(two_owners(short_photographs))
  press(tab, "Edit Photographs")
  tab.type("Name", "Pictures")
  tab.type("Owner", "Group")
  for target in ["Save element", "Close"] { tab.click(target) }
  expect tab.texts(css(".party small"))[..3] == ["Owns Text", "Creator", "Owns Pictures"]
  expect tab.texts(css(".problem :is(h4, .terms button)")) == ["Pictures", "#2 Group"]
  tab.click("Undo")
  expect tab.texts(css(".problem :is(h4, .terms button)")) == ["Photographs", "#3 Fernweh"]
}

test "a party's form can take over one element, and leaves the others" {
  tab = open_work(two_owners(short_photographs))
  for target in [
    "Rival",
    "Edit party",
    "Owns Photographs, in place of Photographer",
    "Save party",
  ] {
    tab.click(target)
  }

  expect tab.texts(css(".party small"))
    == ["Owns Text", "Creator", "Media group", "Our title", "Owns Photographs"]
}

test "an owner can't be removed, and its element goes with a contract after a question" {
  tab = open_work(two_owners(short_photographs))
  before = problems(tab)
  tab.click("Rival")
  expect tab.is_visible("Remove party")
  tab.click("Photographer")
  expect not tab.is_visible("Remove party")
  press(tab, "Remove Photographs")
  expect tab.is_visible("Remove “Photographs”?") and tab.is_focused("Cancel")
  expect tab.is_visible("1 contract covers nothing else, and will go with it.")
  tab.click("Cancel")
  expect elements(tab).size == 2
  for target in ["Remove Photographs", "Remove element"] { tab.click(target) }
  expect tab.texts(css(".label .tag")) == ["#1", "#3"] and problems(tab).is_empty()
  ask(tab, :fernweh, date: "2027-07-01")
  expect answer(tab) == ["Yes, Fernweh may run it."]
  choose(tab, "Elements…")
  expect elements(tab) == ["Text Owned by Writer"] and tab.is_disabled("Remove Text")
  tab.click("Close")
  tab.click(css("header [aria-label=Undo]"))
  for _ in 0..2 {
    expect problems(tab) == before
    ask(tab, :fernweh, date: "2027-07-01")
    expect answer(tab) == ["No, Fernweh may not run it.", "Text alone may run."]
    tab.reload()
  }
}

test "the question before removing an element counts the contracts that go with it" {
  tab = open_tab("/")
  tab.type("Work", "The Salt Harvest")
  press(tab, "Remove Text")
  expect tab.is_visible("2 contracts cover nothing else, and will go with it.")
  for target in ["Cancel", "Close"] { tab.click(target) }
  add_element(tab, "Map", "Fernweh")
  tab.click("Remove Map")
  expect tab.is_visible("No contract will go with it.")
}

test "the question is withdrawn if another tab changes the work" {
  first = open_work(two_owners(short_photographs))
  second = open_tab("/")
  press(first, "Remove Photographs")
  start_editing(second, "Contract 3")
  tick(second, "dialog", "Text")
  expect first.is_visible("Remove element")
  second.click("Save contract")
  expect not first.is_visible("Remove element") and elements(first).size == 2
}

test "what's chosen in one tab doesn't turn into another element when a second removes it" {
  first = open_work(two_owners(short_photographs))
  second = open_tab("/")
  ask(first, :fernweh)
  tick(first, "aside", "Text")
  first.click("New contract from Photographer")
  first.type("Buyer", "Rival")
  for _ in 0..2 { tick(first, "dialog", "Text") }
  press(second, "Remove Photographs")
  second.click("Remove element")
  expect first.texts(css(".check .alert")) == ["Choose at least one element."]
  tick(first, "dialog", "Text")
  expect first.texts(css(".check .alert")) == ["Choose at least one territory."]
  first.click("Cancel")
  expect answer(first) == ["Yes, Fernweh may run it."]
}

test "a work of one element has no choice of elements, and names none" {
  for is_several in [false, true] {
    tab = if is_several { open_work(two_owners(short_photographs)) } else { open_tab("/") }
    for target in ["Holdings", "May it run?", "Left to sell", "Timeline", "New contract"] {
      tab.click(target)
      expect tab.screen().contains("Photographs") == is_several
    }

    tab.close()
  }
}

import json
import test_tabs { BrowserTab, TabStorageArea, css, open_tab }
import ../kit/steps {
  add_element, choose, delete_open_work, fill_in, import_file, open_with, titles,
}
import ../rules/contract { Contract }
import ../rules/work { samples_before_elements }

with test_tabs

fn delete_contract(tab: BrowserTab, number: Int) {
  tab.click("Contract {number}")
  tab.click("Delete")
}

test "a tab that couldn't save doesn't erase what another has saved since" {
  (first, second) = (open_tab("/"), open_tab("/"))
  first.set_storage_full(true)
  first.press_in("Tagblatt", "right")
  first.set_storage_full(false)
  delete_contract(second, 8)
  first.press_in("Tagblatt", "right")
  second.reload()
  expect second.count(css(".label")) == 9
}

type Change =
  | move_card
  | tidy
  | add_party
  | remove_party
  | add_element
  | add_contract
  | end_contract
  | delete_contract
  | new_work
  | rename_work
  | delete_work
  | add_works
  | undo

fn make(tab: BrowserTab, change: Change) {
  match change {
    :move_card => tab.press_in("Tagblatt", "right")
    :tidy => tab.click("Tidy")
    :add_party => {
      tab.click("Add party")
      tab.type("Name", "Cahiers")
      tab.click("Save party")
    }
    :remove_party => for target in ["Tagblatt", "Remove party"] { tab.click(target) }
    :add_element => add_element(tab, "Map", "Tagblatt")
    :add_contract => {
      tab.click("New contract")
      tab.type("Buyer", "Tagblatt")
      fill_in(tab, "Peru", "Dutch", "Book")
      tab.click("Save contract")
    }
    :end_contract => for target in ["Contract 3", "End early", "End contract"] { tab.click(target) }
    :delete_contract => delete_contract(tab, 3)
    :new_work => {
      choose(tab, "New work…")
      tab.type("Title", "Salt")
      tab.type("Who owns it", "Ann")
      tab.click("Create work")
    }
    :rename_work => {
      choose(tab, "Rename this work…")
      tab.type("Title", "Salt")
      tab.click("Save work")
    }
    :delete_work => delete_open_work(tab)
    :add_works => import_file(tab, json.encode(sample.library(2030)))
    :undo => tab.click("Undo")
  }
}

test "no change is saved over one that this tab hasn't heard of, and the person is told" {
  change = each(Change.all)
  tab = open_tab("/")
  tab.press_in("Fernweh", "right")
  var theirs = sample.library(2027)
  theirs.works[0].put_contract(Contract { ..theirs.works[0].contracts[9], number: 11 })
  tab.store(:unsent, "library", json.encode(theirs), is_heard: false)
  make(tab, change)
  expect tab.stored(:unsent, "library") == json.encode(theirs)
  expect tab.count(css(".label")) == 11
  expect tab.texts(css(".toast")).map(it => "{it.cut('.').0}")
    == ["Another tab had just changed your works, so this wasn't saved"]

  // What was typed in a form is still there to save.
  if change is :add_party | :add_element | :add_contract | :end_contract | :new_work
      | :rename_work {
    tab.click(css("dialog footer button:last-child"))
    both = Library.read(tab.stored(:unsent, "library") else "")
    expect both != theirs and both.works[0].contract(11) == theirs.works[0].contract(11)
  }
}

// A test can't kill its browser, so this only checks that the works are where Stet protects them.
test "a change is saved where it outlasts a crash, along with works that were kept elsewhere" {
  var earlier = sample.library(2027)
  earlier.works[1].title = "Ours"
  tab = open_with(json.encode(earlier), area: :local)
  delete_contract(tab, 8)
  earlier.works[0].remove_contract(8)
  expect tab.stored(:unsent, "library") == json.encode(earlier)
  tab.reload()
  expect tab.count(css(".label")) == 9
}

test "Redo shows the work that it changes" {
  tab = open_tab("/")
  delete_contract(tab, 8)
  tab.type("Work", "A City That Plans in Centuries")
  tab.click(css("header [aria-label=Undo]"))
  tab.click("Redo")
  expect tab.value("Work") == "1" and tab.count(css(".label")) == 9
}

test "each Undo and Redo shows its work, whichever was open" {
  looks = [each(0, 1), each(0, 1), each(0, 1)]
  tab = open_tab("/")
  for title in titles(tab)[..2] {
    tab.type("Work", title)
    tab.press_in("Fernweh", "right")
  }

  steps = [("Undo", "2"), ("Undo", "1"), ("Redo", "1"), ("Redo", "2"), ("Undo", "2"), ("Undo", "1")]
  for at, (button, changed) in steps {
    tab.type("Work", titles(tab)[looks[at % 3]])
    tab.click(button)
    expect tab.value("Work") == changed
  }
}

test "works that were saved before there were elements open, and are kept through the next save" {
  ours = samples_before_elements.replace("Kaze", "Kaza")
  tab = open_with(ours, area: each(TabStorageArea.unsent, TabStorageArea.local))
  expect titles(tab).size == 2 and tab.is_visible("Kaza Shobo") and tab.count(css(".problem")) == 4
  delete_contract(tab, 8)
  tab.reload()
  var expected = Library.read(ours)
  expected.works[0].remove_contract(8)
  expect tab.stored(:unsent, "library") == json.encode(expected) and tab.count(css(".problem")) == 3
}

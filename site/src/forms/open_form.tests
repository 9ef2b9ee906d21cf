import test_tabs { BrowserTab, css, open_tab }
import ../kit/steps { choose, delete_open_work, start_editing }

with test_tabs

fn is_warned(tab: BrowserTab) -> Bool {
  tab.is_visible("Another tab has changed this since you opened it. Saving would undo that change.")
}

test "a contract's form warns before it puts back dates that another tab has corrected" {
  (first, second) = (open_tab("/"), open_tab("/"))
  for tab in [first, second] { start_editing(tab, "Contract 4") }

  second.type("First day", "2028-01-01")
  expect not is_warned(first)
  second.click("Save contract")
  expect is_warned(first)
}

test "an element's form warns if another tab changes it, and closes if that removes it" {
  (first, second) = (open_tab("/"), open_tab("/"))
  for tab in [first, second] {
    tab.type("Work", "The Salt Harvest")
    choose(tab, "Elements…")
    tab.click("Edit Text")
  }

  second.type("Owner", "Fernweh")
  expect not is_warned(first)
  second.click("Save element")
  expect is_warned(first)
  for target in ["Remove Text", "Remove element"] { second.click(target) }
  expect first.count(css("dialog")) == 0
}

test "a form stays open when another tab brings back the work that was open before" {
  (first, second) = (open_tab("/"), open_tab("/"))
  delete_open_work(second)
  first.click("Add party")
  first.type("Name", "Cahiers")
  second.press("ctrl+z")
  expect first.count(css("dialog")) == 1 and first.value("Name") == "Cahiers"
}

type Editor = contract | party | work

fn open_editor(tab: BrowserTab, editor: Editor) {
  match editor {
    :contract => start_editing(tab, "Contract 4")
    :party => for target in ["Alpenblick", "Edit party"] { tab.click(target) }
    :work => choose(tab, "Rename this work…")
  }
}

test "a form warns just when saving it untouched would undo what another tab did" {
  mine = each(Editor.all)
  (theirs, field, text) = each(
    (Editor.contract, "Buyer", "Tagblatt"),
    (Editor.contract, "Last day, if any", ""),
    (Editor.party, "Name", "Gipfel"),
    (Editor.party, "Role", "Creator"),
    (Editor.work, "Title", "Ice"),
    (Editor.work, "Kind", "Article"),
  )
  (first, second) = (open_tab("/"), open_tab("/"))
  open_editor(first, mine)
  open_editor(second, theirs)
  second.type(field, text)
  second.click(css("dialog .primary"))
  card = if field == "Name" { text } else { "Alpenblick" }
  second.press_in(css(".party", showing: card), "right")
  (was_warned, before) = (is_warned(first), second.stored(:unsent, "library"))
  first.click(css("dialog .primary"))
  expect was_warned == (second.stored(:unsent, "library") != before)
}

import test_tabs { css, open_tab }

with test_tabs

test "a party needs a name of its own, and then gets a card" {
  tab = open_tab("/")
  tab.click("Add party")
  tab.type("Name", "  ")
  expect tab.is_disabled("Save party")
  tab.type("Name", " fernweh ")
  expect tab.is_visible("Another party has that name.") and tab.is_disabled("Save party")
  tab.type("Name", " Cahiers ")
  tab.type("Role", "Outside partner")
  tab.press_in("Name", "enter")
  expect tab.texts(css(".party"))[10..] == ["Cahiers Outside partner"]
}

test "with a new owner, the rights start from there" {
  tab = open_tab("/")
  tab.click("Meridian Media")
  tab.click("Edit party")
  tab.type("Name", "Meridian")
  tab.click("Owns the work, in place of Ingrid Solheim")
  tab.click("Save party")
  expect tab.texts(css(".party"))[..2] == ["Ingrid Solheim Creator", "Meridian Owns the work"]
  expect tab.texts(css(".label[data-trouble=overreach] .tag"))
    == ["#1", "#2", "#7", "#8", "#9", "#10"]
  expect not tab.is_visible("Remove party")
}

test "a party is removed with its contracts, and Undo brings them all back" {
  tab = open_tab("/")
  tab.click("Fernweh")
  tab.click("Remove party")
  expect tab.is_visible("Removed Fernweh and its 2 contracts.") and tab.count(css(".label")) == 8
  tab.press("ctrl+z")
  expect tab.count(css(".label")) == 10 and tab.count(css(".party")) == 10
}

import test_tabs { BrowserTab, css, open_tab, role }
import ../steps { pick }

fn new_contract() -> BrowserTab {
  tab = open_tab("/")
  tab.click("New contract")
  tab
}

fn chips(tab: BrowserTab) -> List<Text> {
  tab.texts(css("dialog .chip")).map(it => "{it.replace("×", "").trim()}")
}

test "Enter picks what the text names" with test_tabs {
  tab = new_contract()
  for (field, text, name) in [
    ("territories", "UK", "United Kingdom"),
    ("territories", "uk", "United Kingdom"),
    ("territories", "GB", "United Kingdom"),
    ("territories", "USA", "United States"),
    ("territories", "UAE", "United Arab Emirates"),
    ("territories", "Korea", "South Korea"),
    ("languages", "uk", "Ukrainian"),
  ] {
    pick(tab, field, text)
    expect chips(tab) == [name]
    tab.click("Remove: {name}")
  }
}

test "a name isn't offered for text from the middle of a word" with test_tabs {
  tab = new_contract()
  for (text, names) in [
    ("Ger", "Germany"),
    ("Ukr", "Ukraine"),
    ("turkiye", "Türkiye"),
    ("Niger", "Nigeria"),
    ("Oman", ""),
  ] {
    tab.type("Territories", text)
    expect tab.texts(css("[role=option]")).join(", ") == names
  }

  tab.press("enter")
  expect chips(tab).is_empty() and tab.value("Territories") == "Oman"
}

test "UK doesn't pick Ukraine when the United Kingdom is there already" with test_tabs {
  tab = new_contract()
  for text in ["GB", "UK"] { pick(tab, "territories", text) }
  expect chips(tab) == ["United Kingdom"] and tab.value("Territories") == "UK"
  tab.type("Territories", "Ukr")
  tab.click(role(:option, "Ukraine"))
  expect chips(tab) == ["United Kingdom", "Ukraine"] and tab.is_visible("Choose a buyer.")
}

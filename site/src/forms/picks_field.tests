import test_tabs { BrowserTab, css, open_tab, role }
import ../kit/steps { chips, pick }

fn new_contract() -> BrowserTab {
  tab = open_tab("/")
  tab.click("New contract")
  tab
}

test "Enter picks what the text names" with test_tabs {
  tab = new_contract()
  for (field, text, name) in [
    ("territories", "UK", "United Kingdom"),
    ("territories", "uk", "United Kingdom"),
    ("territories", "GB", "United Kingdom"),
    ("territories", "USA", "United States"),
    ("territories", "UAE", "United Arab Emirates"),
    ("territories", "Korea", "South Korea"),
    ("languages", "uk", "Ukrainian"),
  ] {
    pick(tab, field, text)
    expect chips(tab, "dialog") == [name]
    tab.click("Remove: {name}")
  }
}

test "a name isn't offered for text from the middle of a word" with test_tabs {
  tab = new_contract()
  for (text, names) in [
    ("Ger", "Germany"),
    ("Ukr", "Ukraine"),
    ("turkiye", "Türkiye"),
    ("Niger", "Nigeria"),
    ("Oman", ""),
  ] {
    tab.type("Territories", text)
    expect tab.texts(css("[role=option]")).join(", ") == names
  }

  tab.press("enter")
  expect chips(tab, "dialog").is_empty() and tab.value("Territories") == "Oman"
}

test "UK doesn't pick Ukraine when the United Kingdom is there already" with test_tabs {
  tab = new_contract()
  for text in ["GB", "UK"] { pick(tab, "territories", text) }
  expect chips(tab, "dialog") == ["United Kingdom"] and tab.value("Territories") == "UK"
  tab.type("Territories", "Ukr")
  tab.click(role(:option, "Ukraine"))
  expect chips(tab, "dialog") == ["United Kingdom", "Ukraine"] and tab.is_visible("Choose a buyer.")
}

// Every name that a list can show, with its code if it has one.
fn names_in(axis: Axis) -> List<(Text, Text?)> {
  groups = [axis.whole_name] + axis.groups().map(it => it.name)
  groups.map(name => (name, none)) + axis.entries().map(it => (it.name, some(it.code)))
}

// A plain model, from the README's words.
fn model_matches(name: Str, code: Text?, text: Str) -> Bool {
  typed = text_search.fold(text)
  words = text_search.fold(name).split(' ').list()
  short = [("uk", "GB"), ("usa", "US"), ("uae", "AE")]
  code.map(it => it.lower_ascii()) == typed
    or short.any(it => it.0 == typed and it.1 == code)
    or any at in 0..words.size { words[at..].join(" ").starts_with(typed) }
}

test "any piece of any name or code offers just what it's the code of, or starts a word of" {
  axis = each(Axis.territory, :language, :format)
  names = names_in(axis)
  var pieces = Set<Text>()
  for (name, code) in names + [("UK USA UAE CA US", none)] {
    whole = text_search.fold("{name} {code else ""}").upper_ascii()
    for from in 0..whole.size {
      for to in from + 1..=whole.size { pieces.add(whole[from..to].trim()) }
    }
  }

  for text in pieces {
    expect offered(axis, Picks.empty(), text).map(it => it.label).sorted()
      == names.filter(it => model_matches(it.0, it.1, text)).map(it => it.0).sorted()
  }
}

test "a whole name or a code is offered first, whatever else has been picked" {
  axis = each(Axis.territory, :language, :format)
  for index, entry in axis.entries() {
    for picks in [Picks.empty(), axis.whole().without(Picks.only(index))] {
      for text in [entry.name, entry.code] {
        expect offered(axis, picks, text)[0].label == entry.name
      }
    }
  }
}

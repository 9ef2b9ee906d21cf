import test_tabs { BrowserTab, css, open_tab, role }
import ../kit/steps {
  answer, ask, fill_in, findings, leave_text, open_question, open_work, pick, press_keys, problems,
  start_editing, tick, ticked,
}
import ../kit/works { Sale, one_owner, sale, short_photographs, sold_again, two_owners }
import ../rules/contract { to_use }

with test_tabs

const last_is_no_date = "The last day isn't a date. Correct it, or clear it."

fn warnings(tab: BrowserTab) -> List<Text> { tab.texts(css(".check h3, .check li, .check .alert")) }

test "a wire that's dragged to a buyer becomes a contract, once it's filled in" {
  tab = open_tab("/")
  tab.drag("New contract from Meridian Media", "Tagblatt")
  expect warnings(tab) == ["Choose at least one territory."] and tab.is_disabled("Save contract")
  fill_in(tab, "Nordics", "German", "App")
  tab.click(css("dialog .tile", text: "IS"))
  tab.click("The buyer may pass these rights on")
  expect warnings(tab) == ["The seller can grant all of this, and it clashes with nothing."]
  tab.click("Save contract")
  expect tab.is_visible("Contract #11")
    and tab.texts(css("aside h2")) == ["Meridian Media → Tagblatt"]
  expect findings(tab) == [
    "Non-exclusive, may pass on",
    "Nordics except Iceland German · App 1 Mar 2027 – 29 Feb 2028 (366 days)",
  ]
}

test "a wire that's dropped on nothing or on its own card, or is escaped, opens no form" {
  tab = open_tab("/")
  tab.drag("New contract from Fernweh", "Contract 1")
  tab.drag("New contract from Fernweh", "Fernweh")
  tab.hover("New contract from Fernweh")
  tab.pointer_down()
  tab.point_at("Boussole", 30.0, 20.0)
  expect tab.texts(css(".target strong")) == ["Boussole"]
  tab.press("escape")
  tab.pointer_up()
  expect tab.count(css("dialog")) == 0 and tab.count(css(".loose")) == 0
}

test "a clash and an overreach are shown before the contract is saved" {
  tab = open_tab("/")
  tab.click("New contract from Meridian Media")
  expect warnings(tab) == ["Choose a buyer."]
  tab.type("Buyer", "Meridian Media")
  expect warnings(tab) == ["The buyer has to be someone other than the seller."]
  tab.type("Buyer", "Harbor Review")
  fill_in(tab, "Canada", "English", "Web")
  tab.type("Last day, if any", "")
  expect warnings(tab) == [
    "Sold twice",
    "Canada English · Web 1 Mar 2027 – 31 Dec 2028 (672 days)",
    "Never acquired",
    "Canada English · Web From 1 Jan 2030",
  ]
  tab.click("Cancel")
  expect tab.count(css(".label")) == 10 and tab.is_disabled("Undo")
}

test "moving a contract's first day settles its clash" {
  tab = open_tab("/")
  start_editing(tab, "Contract 4")
  tab.type("First day", "2029-01-01")
  expect warnings(tab) == ["The last day can't be before the first."]
  tab.type("First day", "2028-01-01")
  tab.click("Save contract")
  expect tab.count(css(".label")) == 10 and tab.count(css(".label[data-trouble=clash]")) == 0
}

test "an edit warns of what it would break further down" {
  tab = open_tab("/")
  start_editing(tab, "Contract 2")
  tab.click("All other formats")
  expect warnings(tab)
    == ["Never acquired", "Japan Japanese · Print, Web 1 Jan 2027 – 31 Dec 2028 (731 days)"]
}

test "a last day that's half typed isn't saved as no end" {
  tab = open_tab("/")
  start_editing(tab, "Contract 3")
  tab.press_in("Last day, if any", "backspace")
  expect tab.is_disabled("Save contract")
  tab.press("enter")
  expect tab.texts(css(".label[aria-pressed=true]"))[0].ends_with("Jan 2027 – Dec 2027")
}

test "a last day of 31 September stays as typed after a click on the map, and can be corrected" {
  tab = open_tab("/")
  tab.type("Work", "The Salt Harvest")
  start_editing(tab, "Contract 2")
  press_keys(tab, "Last day, if any", "0 9 3 1")
  tab.click("Italy")
  expect warnings(tab) == [last_is_no_date] and tab.is_disabled("Save contract")

  // Only the day is typed again, so the month and the year have to be there still.
  press_keys(tab, "Last day, if any", "right 3 0")
  tab.click("Save contract")
  expect findings(tab)[2]
    == "Germany, Austria, Switzerland, Italy German · Print, Web 1 Jan 2027 – 30 Sep 2027 (273 days)"
  expect problems(tab) == [
    "Never acquired",
    "Photographs",
    "Germany, Austria German · Print 1 Oct 2027 – 31 Dec 2027 (92 days)",
    "#3 Fernweh",
  ]
  ask(tab, :fernweh, date: "2027-12-01")
  expect answer(tab) == ["No, Fernweh may not run it.", "Text alone may run."]
}

test "a day that isn't a date stops the form, whatever is clicked next" {
  (field, keys, advice) = each(
    ("Last day, if any", "0 6", last_is_no_date),
    ("Last day, if any", "backspace", last_is_no_date),
    ("First day", "right right 2 7", "The first day isn't a date. Correct it."),
  )
  tab = open_tab("/")
  start_editing(tab, "Contract 3")
  press_keys(tab, field, keys)
  expect warnings(tab) == [advice]
  for target in ["Italy", "All other languages", css("#formats"), role(:option, "App")] {
    tab.click(target)
    expect warnings(tab) == [advice] and tab.is_disabled("Save contract")
  }
}

test "a last day that's cleared a part at a time is no end, once it's wholly blank" {
  tab = open_tab("/")
  start_editing(tab, "Contract 3")
  press_keys(tab, "Last day, if any", "backspace right backspace right")
  expect tab.is_disabled("Save contract")
  tab.press("backspace")
  expect warnings(tab).any(it => it.ends_with("From 1 Jan 2030"))
  tab.click("Save contract")
  expect findings(tab)[1] == "Germany, Austria, Switzerland German · Print, Web From 1 Jan 2027"
}

test "a contract with no last day still has none after a reload and an edit" {
  tab = open_tab("/")
  start_editing(tab, "Contract 10")
  tab.type("Last day, if any", "")
  tab.click("Save contract")
  tab.reload()
  start_editing(tab, "Contract 10")
  expect tab.value("Last day, if any") == ""
  tab.click("Save contract")
  expect findings(tab) == ["Non-exclusive, own use only", "Japan Japanese · Print From 1 Jan 2027"]
}

test "a contract that's written after a deletion replaces no other" {
  tab = open_tab("/")
  tab.click("Contract 3")
  tab.click("Delete")
  tab.drag("New contract from Ingrid Solheim", "Tagblatt")
  fill_in(tab, "Brazil", "German", "Book")
  tab.click("Save contract")
  expect tab.texts(css(".label .tag"))
    == ["#1", "#2", "#4", "#5", "#6", "#7", "#8", "#9", "#10", "#11"]
}

test "two tabs that each write a contract keep both" {
  (first, second) = (open_tab("/"), open_tab("/"))
  for tab in [first, second] {
    tab.drag("New contract from Ingrid Solheim", "Tagblatt")
    fill_in(tab, "Brazil", "German", "Book")
  }

  first.click("Save contract")
  second.click("Save contract")
  expect first.count(css(".label")) == 12
}

test "the map shades where the chosen seller has something to pass on" {
  tab = open_tab("/")
  tab.click("New contract from Longitude")
  expect tab.texts(css("dialog .tile.part")) == ["CA", "US", "GB", "IE"]
  tab.type("Seller", "Fernweh")
  expect tab.count(css("dialog .tile.part")) == 0
}

test "Enter after a territory that isn't listed doesn't save the contract without it" {
  tab = open_tab("/")
  start_editing(tab, "Contract 4")
  tab.click("Exclusive")
  pick(tab, "territories", "Liechtenstein")
  expect tab.count(css("dialog")) == 1 and tab.stored(:unsent, "library") is none
}

test "Enter after any text in a list's field adds a chip or leaves the text, and never saves" {
  field = each("territories", "languages", "formats")
  text = each("xyz", "Austria", "German", "Print", "a", "Web, App")
  tab = open_tab("/")
  start_editing(tab, "Contract 4")
  chips = tab.texts(css("dialog .fields"))
  pick(tab, field, text)
  expect tab.count(css("dialog")) == 1
  expect (tab.value(css("#{field}")) == text) != (tab.texts(css("dialog .fields")) != chips)
}

test "a name that's typed but not picked stops the form, until it's picked or cleared" {
  tab = open_tab("/")
  tab.drag("New contract from Meridian Media", "Tagblatt")
  tab.click("Exclusive")
  fill_in(tab, "Poland", "German", "Print")
  leave_text(tab, "territories", "Germany")
  expect warnings(tab) == ["“Germany” in Territories isn't picked. Pick it, or clear it."]
  expect tab.is_disabled("Save contract")
  pick(tab, "territories", "Germany")
  clash = warnings(tab)
  expect clash == ["Sold twice", "Germany German · Print 1 Mar 2027 – 31 Dec 2027 (306 days)"]
  expect tab.has_text(css(".check"), "Fernweh")
  for (field, label, text) in [
    ("languages", "Languages", "Polish"), ("formats", "Formats", "Web"),
  ] {
    leave_text(tab, field, text)
    expect warnings(tab) == ["“{text}” in {label} isn't picked. Pick it, or clear it."]
    expect tab.is_disabled("Save contract")
    leave_text(tab, field, "")
    expect warnings(tab) == clash and tab.is_enabled("Save contract")
  }
}

test "the form names every slip at once, with the lists before the days" {
  tab = open_tab("/")
  start_editing(tab, "Contract 3")
  press_keys(tab, "First day", "0 6 3 1 2 0 2 7")
  leave_text(tab, "formats", "Radio")
  expect warnings(tab) == [
    "“Radio” in Formats isn't picked. Pick it, or clear it. The first day isn't a date. Correct it.",
  ]
}

test "the form asks again for a party that another tab removes, until that's undone" {
  (first, second) = (open_tab("/"), open_tab("/"))
  first.click("New contract from Boussole")
  first.type("Buyer", "Tagblatt")
  for (name, advice) in [("Tagblatt", "Choose a buyer."), ("Boussole", "Choose a seller.")] {
    for target in [name, "Remove party"] { second.click(target) }
    expect warnings(first) == [advice]
  }

  for _ in 0..2 { second.press("ctrl+z") }
  expect (first.value("Seller"), first.value("Buyer")) == ("6", "10")
  expect warnings(first) == ["Choose at least one territory."]
}

test "the form asks for one missing thing at a time, once there's no slip" {
  tab = open_work(two_owners(short_photographs))
  tab.click("New contract from Writer")
  tick(tab, "dialog", "Text")
  tab.type("First day", "")
  leave_text(tab, "formats", "Radio")
  expect warnings(tab) == ["“Radio” in Formats isn't picked. Pick it, or clear it."]
  leave_text(tab, "formats", "")
  expect warnings(tab) == ["Choose a buyer."]
  tab.type("Buyer", "Writer")
  expect warnings(tab) == ["The buyer has to be someone other than the seller."]
  tab.type("Buyer", "Rival")
  expect warnings(tab) == ["Choose at least one element."]
  tick(tab, "dialog", "Text")
  for (field, noun, name) in [
    ("territories", "territory", "Germany"),
    ("languages", "language", "German"),
    ("formats", "format", "Print"),
  ] {
    expect warnings(tab) == ["Choose at least one {noun}."]
    pick(tab, field, name)
  }

  expect warnings(tab) == ["Enter the first day."]
}

test "long text that isn't picked is quoted within a phone's screen" {
  tab = open_tab("/")
  start_editing(tab, "Contract 3")
  tab.resize(390, 800)
  leave_text(tab, "formats", "x".repeat(60))
  place = tab.bounding_box(css("dialog footer small"))
  expect place.x > 0.0 and place.x + place.width < 390.0
}

test "the form warns of an unclear order, whichever of the contracts is entered last" {
  var entered: List<Sale> = sold_again
  last = entered.remove(each(0..3))
  tab = open_question(one_owner(entered))
  tab.click("New contract from {last.seller.label}")
  tab.type("Buyer", last.buyer.label)
  fill_in(tab, "Germany", "German", "Print")
  tab.click("Exclusive")
  expect tab.texts(css(".check h3, .check li"))[..2]
    == ["Order unclear", "Germany German · Print 1 Mar 2027 – 31 Dec 2027 (306 days)"]
}

test "a new contract starts with what its seller owns or has bought, or else with all" {
  tab = open_work(two_owners([
    sale(:photographer, :group, to_use, of: :photographs),
    sale(:writer, :photographer, to_use, of: :text),
  ]))
  tab.click("New contract")
  for (seller, expected) in [
    ("Writer", "Text"),
    ("Photographer", "Text Photographs"),
    ("Group", "Photographs"),
    ("Rival", "Text Photographs"),
  ] {
    tab.type("Seller", seller)
    expect ticked(tab, "dialog").join(" ") == expected
  }

  // Once they've been chosen, they stay.
  tick(tab, "dialog", "Text")
  tab.type("Seller", "Writer")
  expect ticked(tab, "dialog") == ["Photographs"]
}

test "a contract needs an element, and is saved with those that are ticked" {
  tab = open_work(two_owners(short_photographs))
  tab.click("New contract from Photographer")
  tab.type("Buyer", "Rival")
  fill_in(tab, "Germany", "German", "Print")
  tick(tab, "dialog", "Photographs")
  expect tab.texts(css(".check .alert")) == ["Choose at least one element."]
  expect tab.is_disabled("Save contract")
  tick(tab, "dialog", "Photographs")
  tab.click("Save contract")
  tab.reload()
  expect tab.texts(css(".covers")) == ["Text", "Photographs", "Photographs"]
}

test "the form warns of a problem once, with its rights for each element" {
  tab = open_work(two_owners(short_photographs))
  tab.click("New contract from Group")
  expect tab.texts(css("dialog .tile.part")) == ["DE", "AT"]
  tab.type("Buyer", "Rival")
  fill_in(tab, "Germany", "German", "Print")
  tab.type("Last day, if any", "2027-03-31")
  tab.click("Exclusive")
  march = "Germany German · Print 1 Mar 2027 – 31 Mar 2027 (31 days)"
  expect findings(tab, within: "dialog")
    == ["Sold twice", "Text and Photographs", march, "No exclusive to give", "Photographs", march]
}

test "an edit warns of what it does to one element, and not of what was wrong with another" {
  tab = open_work(two_owners(short_photographs))
  start_editing(tab, "Contract 1")
  expect ticked(tab, "dialog") == ["Text"] and findings(tab, within: "dialog").is_empty()
  tab.type("Last day, if any", "2027-11-30")
  expect findings(tab, within: "dialog")
    == ["Never acquired", "Text", "Germany German · Print 1 Dec 2027 – 31 Dec 2027 (31 days)"]
}

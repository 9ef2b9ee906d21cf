import test_tabs { BrowserTab, css, open_tab }
import ../kit/steps { add_element, holdings, open_work, press_keys, tick, ticked }
import ../kit/works { Who, one_owner, sale, short_photographs, two_owners }
import ../rules/contract { to_sell, to_sell_exclusively, to_use_alone }

with test_tabs

fn selling() -> BrowserTab {
  tab = open_tab("/")
  tab.click("Left to sell")
  tab
}

fn rows(tab: BrowserTab) -> List<Text> { tab.texts(css("tbody tr")) }

test "what's left is what the seller holds, less its exclusives" {
  tab = selling()
  tab.type("Language", "German")
  tab.type("Format", "Print")
  tab.click("Austria")
  expect rows(tab) == ["Austria German Print 1 Apr 2028 – 31 Dec 2029 Exclusive or not Sell"]
  expect tab.texts(css(".tile.part")) == ["DE", "AT", "CH"] and tab.count(css(".tile.full")) == 22
  tab.type("From", "2029-06-01")
  expect rows(tab) == ["Austria German Print 1 Jun 2029 – 31 Dec 2029 Exclusive or not Sell"]
  expect tab.count(css(".tile.full")) == 25
}

test "an ordinary licence leaves only ordinary ones to sell while it runs" {
  tab = selling()
  tab.type("Seller", "Ingrid Solheim")
  tab.type("Language", "Japanese")
  tab.type("Format", "Web")
  tab.click("Japan")
  expect rows(tab) == [
    "Japan Japanese Web From 1 Jan 2029 Exclusive or not Sell",
    "Japan Japanese Web 1 Mar 2027 – 31 Dec 2028 Non-exclusive only Sell",
  ]
  tab.click(css("tbody tr:nth-child(2) button"))
  expect not tab.is_checked("Exclusive") and tab.value("Last day, if any") == "2028-12-31"
  tab.click("Cancel")
  tab.click("Download CSV")
  expect tab.downloads()[0].text().replace("\"", "").lines() == [
    "Territories,Languages,Formats,Days,Can be sold as",
    "Japan,Japanese,Web,From 1 Jan 2029,Exclusive or not",
    "Japan,Japanese,Web,1 Mar 2027 – 31 Dec 2028,Non-exclusive only",
  ]
}

test "selling a row raises no problem, and takes it off the list" {
  tab = selling()
  tab.type("Language", "Polish")
  tab.click("Poland")
  tab.click("Sell")
  tab.type("Buyer", "Tagblatt")
  tab.click("Save contract")
  expect tab.is_visible("Meridian Media has nothing here to sell.")
  expect tab.texts(css(".sheet .tile.spent")) == ["PL"]
  tab.click("Back")
  expect tab.count(css(".problem")) == 4
}

test "a party that may not pass rights on has nothing to sell" {
  tab = selling()
  tab.type("Seller", "Fernweh")
  expect tab.is_visible("Fernweh has nothing here to sell.") and tab.is_disabled("Download CSV")
}

test "the list can be narrowed to one territory without a pointer" {
  tab = selling()
  tab.type("Language", "Polish")
  tab.type(css(".sheet .narrowed select"), "Poland")
  expect rows(tab)
    == ["Poland Polish Print, Web, App 1 Mar 2027 – 31 Dec 2029 Exclusive or not Sell"]
  expect tab.texts(css(".sheet .tile[aria-pressed=true]")) == ["PL"]
  tab.type(css(".sheet .narrowed select"), "Any")
  expect rows(tab)[0].starts_with("North America, Europe")
}

test "what's left for both elements is what's left for each, on the weaker basis" {
  tab = open_work(two_owners(short_photographs))
  tab.click("Left to sell")
  expect rows(tab)
    == ["Germany, Austria German Print 1 Mar 2027 – 30 Jun 2027 Non-exclusive only Sell"]
  tab.click("Download CSV")
  expect tab.downloads()[0].text().replace("\"", "").lines() == [
    "Territories,Languages,Formats,Days,Can be sold as,Elements",
    "Germany, Austria,German,Print,1 Mar 2027 – 30 Jun 2027,Non-exclusive only,Text and Photographs",
  ]
  expect tab.downloads()[0].body.starts_with("\u{feff}")
  tab.click("Sell")
  tab.type("Buyer", "Rival")
  expect ticked(tab, "dialog") == ["Text", "Photographs"]
  expect tab.texts(css(".check > *"))
    == ["The seller can grant all of this, and it clashes with nothing."]
  tab.click("Cancel")
  tab.type("Seller", "Writer")
  expect tab.is_visible("Writer has nothing here to sell.")
}

test "one element alone has more left, and Sell fills in just that one" {
  tab = open_work(two_owners(short_photographs))
  tab.click("Left to sell")
  tick(tab, ".sheet", "Photographs")
  expect rows(tab) == [
    "Austria, Switzerland German Print, Web 1 Mar 2027 – 31 Dec 2027 Exclusive or not Sell",
    "Germany German Web 1 Mar 2027 – 31 Dec 2027 Exclusive or not Sell",
    "Germany German Print 1 Mar 2027 – 31 Dec 2027 Non-exclusive only Sell",
  ]
  tab.click(css("tbody tr:first-child button"))
  expect ticked(tab, "dialog") == ["Text"]
  tab.click("Cancel")
  tick(tab, ".sheet", "Text")
  expect tab.is_visible("Choose at least one element.") and tab.is_disabled("Download CSV")
}

test "the text in one country and the photographs in another leave nothing to sell for both" {
  tab = open_work(two_owners([
    sale(:writer, :group, to_sell_exclusively, of: :text),
    sale(:photographer, :group, to_sell_exclusively, of: :photographs, places: "AT"),
    sale(:photographer, :rival, to_use_alone, of: :photographs),
  ]))
  tab.click("Left to sell")
  expect tab.is_visible("Group has nothing here to sell.")
}

test "Left to sell has its own choice of elements, which it forgets, while May it run? keeps its" {
  tab = open_tab("/")
  tab.type("Work", "The Salt Harvest")
  tab.click("May it run?")
  tick(tab, "aside", "Photographs")
  tab.click("Left to sell")
  expect ticked(tab, ".sheet") == ["Text", "Photographs"]
  tick(tab, ".sheet", "Text")
  expect ticked(tab, ".sheet") == ["Photographs"] and ticked(tab, "aside") == ["Text"]
  for sheet in ["Diagram", "Left to sell"] { tab.click(sheet) }
  expect ticked(tab, ".sheet") == ["Text", "Photographs"]
  for panel in ["Holdings", "May it run?"] { tab.click(panel) }
  expect ticked(tab, "aside") == ["Text"]
}

test "both choices start over when an element is added, and stay so when that's undone" {
  tab = open_work(two_owners(short_photographs))
  for target in ["May it run?", "Left to sell"] { tab.click(target) }
  for within in ["aside", ".sheet"] { tick(tab, within, "Text") }
  add_element(tab, "Map", "Rival")
  for within in ["aside", ".sheet"] { expect ticked(tab, within) == ["Text", "Photographs", "Map"] }
  for target in ["Close", "Undo"] { tab.click(target) }
  for within in ["aside", ".sheet"] { expect ticked(tab, within) == ["Text", "Photographs"] }
}

// README.md gives Holdings' heading and the mistyped day among its limits.
test "an own-use exclusive beside an ordinary licence leaves only ordinary ones to sell" {
  tab = open_work(one_owner([sale(:owner, :agency, to_use_alone), sale(:owner, :agency, to_sell)]))
  expect holdings(tab, :agency)
    == ["Exclusive, may pass on", "Germany German · Print 1 Jan 2027 – 31 Dec 2027 (365 days)"]
  tab.click("Left to sell")
  expect tab.value("Seller") == "{Int(Who.owner)}"
  tab.type("Seller", "Agency")
  from_today = "Germany German Print 1 Mar 2027 – 31 Dec 2027 Non-exclusive only Sell"
  expect rows(tab) == [from_today]
  tab.type("From", "2027-06-01")
  expect rows(tab) == ["Germany German Print 1 Jun 2027 – 31 Dec 2027 Non-exclusive only Sell"]
  tab.focus("Seller")
  press_keys(tab, "From", "0 6 3 1 2 0 2 7")
  expect rows(tab) == [from_today]
}

import test_tabs { BrowserTab, css, open_tab }
import ../kit/steps { open_work, tick, ticked }
import ../kit/works { sale, short_photographs, two_owners }
import ../rules/contract { to_sell_exclusively, to_use_alone }

with test_tabs

fn selling() -> BrowserTab {
  tab = open_tab("/")
  tab.click("Left to sell")
  tab
}

fn rows(tab: BrowserTab) -> List<Text> { tab.texts(css("tbody tr")) }

test "what's left is what the seller holds, less its exclusives" {
  tab = selling()
  tab.type("Language", "German")
  tab.type("Format", "Print")
  tab.click("Austria")
  expect rows(tab) == ["Austria German Print 1 Apr 2028 – 31 Dec 2029 Exclusive or not Sell"]
  expect tab.texts(css(".tile.part")) == ["DE", "AT", "CH"] and tab.count(css(".tile.full")) == 22
  tab.type("From", "2029-06-01")
  expect rows(tab) == ["Austria German Print 1 Jun 2029 – 31 Dec 2029 Exclusive or not Sell"]
  expect tab.count(css(".tile.full")) == 25
}

test "an ordinary licence leaves only ordinary ones to sell while it runs" {
  tab = selling()
  tab.type("Seller", "Ingrid Solheim")
  tab.type("Language", "Japanese")
  tab.type("Format", "Web")
  tab.click("Japan")
  expect rows(tab) == [
    "Japan Japanese Web From 1 Jan 2029 Exclusive or not Sell",
    "Japan Japanese Web 1 Mar 2027 – 31 Dec 2028 Non-exclusive only Sell",
  ]
  tab.click(css("tbody tr:nth-child(2) button"))
  expect not tab.is_checked("Exclusive") and tab.value("Last day, if any") == "2028-12-31"
  tab.click("Cancel")
  tab.click("Download CSV")
  expect tab.downloads()[0].text().replace("\"", "").lines() == [
    "Territories,Languages,Formats,Days,Can be sold as",
    "Japan,Japanese,Web,From 1 Jan 2029,Exclusive or not",
    "Japan,Japanese,Web,1 Mar 2027 – 31 Dec 2028,Non-exclusive only",
  ]
}

test "selling a row raises no problem, and takes it off the list" {
  tab = selling()
  tab.type("Language", "Polish")
  tab.click("Poland")
  tab.click("Sell")
  tab.type("Buyer", "Tagblatt")
  tab.click("Save contract")
  expect tab.is_visible("Meridian Media has nothing here to sell.")
  expect tab.texts(css(".sheet .tile.spent")) == ["PL"]
  tab.click("Back")
  expect tab.count(css(".problem")) == 4
}

test "a party that may not pass rights on has nothing to sell" {
  tab = selling()
  tab.type("Seller", "Fernweh")
  expect tab.is_visible("Fernweh has nothing here to sell.") and tab.is_disabled("Download CSV")
}

test "the list can be narrowed to one territory without a pointer" {
  tab = selling()
  tab.type("Language", "Polish")
  tab.type(css(".sheet .narrowed select"), "Poland")
  expect rows(tab)
    == ["Poland Polish Print, Web, App 1 Mar 2027 – 31 Dec 2029 Exclusive or not Sell"]
  expect tab.texts(css(".sheet .tile[aria-pressed=true]")) == ["PL"]
  tab.type(css(".sheet .narrowed select"), "Any")
  expect rows(tab)[0].starts_with("North America, Europe")
}

test "what's left for both elements is what's left for each, on the weaker basis" {
  tab = open_work(two_owners(short_photographs))
  tab.click("Left to sell")
  expect rows(tab)
    == ["Germany, Austria German Print 1 Mar 2027 – 30 Jun 2027 Non-exclusive only Sell"]
  tab.click("Download CSV")
  expect tab.downloads()[0].text().replace("\"", "").lines() == [
    "Territories,Languages,Formats,Days,Can be sold as,Elements",
    "Germany, Austria,German,Print,1 Mar 2027 – 30 Jun 2027,Non-exclusive only,Text and Photographs",
  ]
  expect tab.downloads()[0].body.starts_with("\u{feff}")
  tab.click("Sell")
  tab.type("Buyer", "Rival")
  expect ticked(tab, "dialog") == ["Text", "Photographs"]
  expect tab.texts(css(".check > *"))
    == ["The seller can grant all of this, and it clashes with nothing."]
  tab.click("Cancel")
  tab.type("Seller", "Writer")
  expect tab.is_visible("Writer has nothing here to sell.")
}

test "one element alone has more left, and Sell fills in just that one" {
  tab = open_work(two_owners(short_photographs))
  tab.click("Left to sell")
  tick(tab, ".sheet", "Photographs")
  expect rows(tab) == [
    "Austria, Switzerland German Print, Web 1 Mar 2027 – 31 Dec 2027 Exclusive or not Sell",
    "Germany German Web 1 Mar 2027 – 31 Dec 2027 Exclusive or not Sell",
    "Germany German Print 1 Mar 2027 – 31 Dec 2027 Non-exclusive only Sell",
  ]
  tab.click(css("tbody tr:first-child button"))
  expect ticked(tab, "dialog") == ["Text"]
  tab.click("Cancel")
  tick(tab, ".sheet", "Text")
  expect tab.is_visible("Choose at least one element.") and tab.is_disabled("Download CSV")
}

test "the text in one country and the photographs in another leave nothing to sell for both" {
  tab = open_work(two_owners([
    sale(:writer, :group, to_sell_exclusively, of: :text),
    sale(:photographer, :group, to_sell_exclusively, of: :photographs, places: "AT"),
    sale(:photographer, :rival, to_use_alone, of: :photographs),
  ]))
  tab.click("Left to sell")
  expect tab.is_visible("Group has nothing here to sell.")
}

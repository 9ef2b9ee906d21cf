// What the page says of an entry that stands for many countries or languages.
import test_tabs { BrowserTab, css }
import ./kit/steps { findings, open_question, pick, problems, verdicts }
import ./kit/works { Sale, Who, one_owner, sale }
import ./rules/contract { Terms, to_use, to_use_alone }

with test_tabs

const sentence =
  "“Rest of Africa” stands for many, so check which countries the contracts really cover."

fn on_the_web(seller: Who, buyer: Who, terms: Terms, places: Str) -> Sale {
  sale(seller, buyer, terms, places: places, languages: "en", formats: "web")
}

fn cautions(tab: BrowserTab) -> List<Text> { tab.texts(css(".caution")) }

test "a yes for the rest of Africa says to check the countries, and a no doesn't" {
  tab = open_question(one_owner([on_the_web(:owner, :accra, to_use, "AF+")]))
  expect verdicts(tab, [:accra]) == "yes" and cautions(tab) == [sentence]
  expect verdicts(tab, [:accra], date: "2028-01-01") == "no" and cautions(tab).is_empty()
}

test "a yes for all of Africa, or for Nigeria, needs no checking" {
  tab = open_question(one_owner([on_the_web(:owner, :accra, to_use, "MA EG NG KE ZA AF+")]))
  expect findings(tab)[1] == "Africa English · Web 1 Mar 2027 (1 day)"
  expect verdicts(tab, [:accra]) == "yes" and cautions(tab).is_empty()
  tab.press_in(css("#ask-territories"), "backspace")
  pick(tab, "ask-territories", "Nigeria")
  expect findings(tab)[1] == "Nigeria English · Web 1 Mar 2027 (1 day)"
  expect verdicts(tab, [:accra]) == "yes" and cautions(tab).is_empty()
}

test "a clash says so if its own rights have the entry, and an overreach doesn't" {
  second = each("AF+", "NG")
  tab = open_question(one_owner([
    on_the_web(:owner, :accra, to_use_alone, "NG AF+"),
    on_the_web(:owner, :agency, to_use, second),
    on_the_web(:tokyo, :osaka, to_use, "AS+"),
  ]))
  expect problems(tab)[0] == "Sold twice" and problems(tab)[4] == "Never acquired"
  expect cautions(tab).join("") == if second == "AF+" { sentence } else { "" }
}

// Works of two elements for page tests. Writer owns Text, and Photographer owns Photographs. Unless
// a test says otherwise, a contract is for Germany, in German and in print, all through 2027.
import json
import test_tabs { BrowserTab, css }
import ./diagram/arrange
import ./kit/steps { open_with }
import ./kit/works { day }
import ./rules/block { Block }
import ./rules/catalog { Axis }
import ./rules/contract { Contract, ElementId, Terms, to_sell, to_sell_exclusively, to_use }
import ./rules/work { Library, Party, Role, Work }

pub table Name | label: Str     | role: Role {
  writer       | "Writer"       | :creator
  photographer | "Photographer" | :creator
  group        | "Group"        | :group
  fernweh      | "Fernweh"      | :title
  rival        | "Rival"        | :partner
}

pub table Cover | ids: List<ElementId> {
  text          | [1]
  photographs   | [2]
  both          | [1, 2]
}

pub data Sale { seller: Name, buyer: Name, cover: Cover, terms: Terms, scope: Block }

pub const base: List<Sale> = [
  sale(:writer, :group, :text, to_sell_exclusively, places: "DE AT CH", formats: "print web"),
  sale(:photographer, :group, :photographs, to_sell, places: "DE AT", last: "2027-06-30"),
  sale(:group, :fernweh, :both, to_use),
]

pub fn sale(
  seller: Name,
  buyer: Name,
  cover: Cover,
  terms: Terms,
  places: Str = "DE",
  formats: Str = "print",
  first: Str = "2027-01-01",
  last: Str = "2027-12-31",
) -> Sale {
  scope = Block {
    territories: Axis.territory.known(places),
    languages: Axis.language.known("de"),
    formats: Axis.format.known(formats),
    first: day(first),
    last: day(last),
  }

  Sale { seller, buyer, cover, terms, scope }
}

// Numbers the contracts from 1.
pub fn work_of(sales: [Sale]) -> Work {
  var work = Work(1, "A piece", :article, party(:writer))
  for name in Name.all { work.put_party(party(name)) }
  work.add_element("Photographs", Int(Name.photographer), [])
  for at, it in sales {
    (seller, buyer, elements) = (Int(it.seller), Int(it.buyer), it.cover.ids)
    work.put_contract(Contract {
      number: at + 1,
      seller,
      buyer,
      elements,
      scope: it.scope,
      terms: it.terms,
    })
  }

  for placed in arrange.tidied(work) { work.put_party(placed) }
  work
}

pub fn open_piece(sales: [Sale]) -> BrowserTab {
  open_with(json.encode(Library { works: [work_of(sales)] }))
}

// The headings, elements and rights that are listed.
pub fn findings(tab: BrowserTab, within: Str = "aside") -> List<Text> {
  tab.texts(css("{within} .finding :is(h3, h4, li)"))
}

// Ticks or unticks an element in May it run?, Left to sell or a dialog.
pub fn tick(tab: BrowserTab, within: Str, element: Str) {
  tab.click(css("{within} .element-ticks label", text: element))
}

pub fn ticked(tab: BrowserTab, within: Str) -> List<Text> {
  tab.texts(css("{within} .element-ticks label:has(:checked)"))
}

// The first question is about the market of the party's first contract, and later ones keep that.
pub fn ask(tab: BrowserTab, name: Name, date: Str = "2027-03-01") {
  tab.click("May it run?")
  tab.type("Party", name.label)
  tab.type("On", date)
}

// The verdict, and then what may run alone.
pub fn answer(tab: BrowserTab) -> List<Text> { tab.texts(css(".verdict, .alone")) }

fn party(name: Name) -> Party {
  Party { id: Int(name), name: name.label, role: name.role, x: 0, y: 0 }
}

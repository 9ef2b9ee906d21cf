import ./catalog { everything }
import ./sample
import ./small_world { Deal, contracts_of }
import ./wording

const saved_works: Str = embed "saved_works.json"
const saved_before_replaced_endings: Str = embed "saved_before_replaced_endings.json"

// The samples for 2027, as the page downloaded them before there were elements.
pub const samples_before_elements: Str = embed "samples_before_elements.json"

fn ice_road() -> Work { sample.library(2027).works[0] }

fn numbers(work: Work) -> List<Int> { work.contracts.map(contract => contract.number) }

test "a party's contracts go with it, and the owner stays" {
  var work = ice_road()
  work.remove_party(1)
  expect work == ice_road()
  work.remove_party(2)
  expect numbers(work) == [2, 7, 8, 9, 10]
  expect not work.put_contract(ice_road().contracts[0])
}

test "after a deletion, a new contract or party replaces none of the others" {
  var work = ice_road()
  work.remove_party(5)
  kept = copy work
  work.put_contract(Contract { ..work.contracts[0], number: work.next_number() })
  work.put_party(Party { ..work.parties[0], id: work.next_party_id() })
  expect numbers(work) == [1, 2, 3, 5, 6, 7, 8, 9, 10, 11]
  expect work.contracts[..9] == kept.contracts and work.parties[..9] == kept.parties
  expect work.parties.size == 10
}

test "a contract is ended by its number, and ending it again brings nothing back" {
  var work = ice_road()
  work.remove_contract(1)
  work.end_contract(3, 21_000)
  work.end_contract(3, 21_100)
  work.end_contract(1, 21_200)
  expect work.contracts.filter_map(it => it.ended.map(day => (it.number, day))) == [(3, 21_000)]
}

test "a name is taken whatever its case, but not by the party that has it" {
  expect ice_road().is_party_name_taken("FERNWEH", 5)
    and not ice_road().is_party_name_taken("Fernweh", 4)
}

test "a library reads back as it was written" (deals: List<Deal>) {
  var library = sample.library(2027)
  for contract in contracts_of(deals) { library.works[0].put_contract(contract) }
  expect Library.read(json.encode(library)) == library
}

test "a contract for everything, at any time, reads back as it was written" {
  var library = sample.library(2027)
  library.works[0].put_contract(Contract { ..library.works[0].contracts[0], scope: everything })
  expect Library.read(json.encode(library)) == library
}

test "a file that makes no sense is refused" {
  text = json.encode(sample.library(2027))
  (good, bad) = each(
    (`"JP"`, `"XX"`),
    (`"seller":3`, `"seller":77`),
    (`"seller":3`, `"seller":8`),
    (`"owner":1`, `"owner":77`),
    (`"number":2`, `"number":1`),
    (`"id":2,"title"`, `"id":1,"title"`),
    (`"parties":[`, `"parties":[{"id":1,"name":"Twin","role":"title","x":0,"y":0},`),
    (`["ja"]`, `[]`),
    (`"elements":[1]`, `"elements":[]`),
    (`"elements":[1]`, `"elements":[1,77]`),
    (`"elements":[1],`, ""),
    (`"elements":[{`, `"elements":[{"id":1,"name":"Map","owner":1},{`),
    (`"elements":[{`, `"elements":[{"id":7,"name":"TEXT","owner":1},{`),
    (`"last_day"`, `"last_date"`),
    (`"can_pass_on"`, `"ended":"2027-06-01","can_pass_on"`),
    (`"replaced_endings":[]`, `"replaced_endings":["2027-06-01"]`),
    (`"can_pass_on"`, `"can_pass_on":true,"can_pass_on"`),
    (`"2027-10-01"`, `"2037-10-01"`),
  )
  expect text.contains(good)
  expect Library.read(text.replace(good, bad)) fails Unreadable { .. }
}

test "works that have been added once are all here already" (drafts: List<(Bool, Kind, u8)>) {
  works = drafts.map(((is_numbered, kind, x)) => {
    owner = Party { id: 1, name: "Ann", role: :creator, x: x % 3, y: 0 }
    Work(0, if is_numbered { "Salt (2)" } else { "Salt" }, kind, owner)
  })

  var library = sample.library(2027)
  for work in works { _ = library.add(work) }
  for work in works { expect library.add(work) is none }
  expect Set.of(library.works.map(work => work.title)).size == library.works.size
}

// The sample stands for what people have saved, so it mustn't be edited to make this pass.
test "a file that was saved earlier still means the same" {
  work = Library.read(saved_works).works[0]
  expect (work.title, work.kind, work.name_of(work.first_owner())) == ("Salt", :photo_essay, "Ann")
  expect work.parties.map(party => party.role) == [:group, :creator, :title, :partner]
  lines = work.contracts.map(it => {
    places = wording.name(:territory, it.scope.territories)
    ending = if it.ended is some(day) { wording.day(day) } else { "not ended" }
    [
      work.describe(it),
      places,
      wording.uses(it.scope),
      wording.days(it.scope),
      wording.terms(it.terms),
      ending,
    ].join("; ")
  })

  expect lines == [
    "#1 Ann → Mer & Côte; Worldwide; All languages · All formats; From 1 Jan 2027; Exclusive, own use only; not ended",
    "#3 Mer & Côte → Shio; Japan, Rest of Asia; Japanese · Print, Book; 1 Feb 2027 – 29 Feb 2028; Non-exclusive, may pass on; 24 Dec 2027",
  ]
}

test "a save from before replaced endings were kept has just the present ones" {
  work = Library.read(saved_before_replaced_endings).works[0]
  expect work.contracts.map(it => it.endings().map(day => wording.day(day)).join(", "))
    == ["", "1 Jul 2027", "1 Jul 2027"]
}

test "a work from before there were elements has one, which its kind names" {
  works = Library.read(samples_before_elements).works
  expect works.map(work => work.elements.map(it => (it.name, work.name_of(it.owner))))
    == [[("Photographs", "Ingrid Solheim")], [("Text", "Longitude")]]
  expect works == sample.library(2027).works[..2]
}

test "a file from before there were elements is still refused if it makes no sense" {
  (good, bad) = each(
    (`"owner": 1`, `"owner": 77`),
    (`"seller": 3`, `"seller": 77`),
    (`"number": 2`, `"number": 1`),
    (`"last_day"`, `"last_date"`),
    (`"seller": 3`, `"elements": [2], "seller": 3`),
  )
  expect samples_before_elements.contains(good)
  expect Library.read(samples_before_elements.replace(good, bad)) fails Unreadable { .. }
}

fn covering(work: Work, element: ElementId) -> List<Int> {
  work.contracts.filter(it => it.covers(element)).map(it => it.number)
}

test "an element is covered by just the contracts that were named, and its owner stays" {
  var work = ice_road()
  expect work.add_element("Text", 3, [2, 9, 77])
  expect covering(work, 2) == [2, 9] and covering(work, 1) == numbers(ice_road())
  kept = copy work
  work.remove_party(3)
  expect work == kept
  expect Library.read(json.encode(Library { works: [work] })).works == [work]
}

test "an element needs a name of its own, and an owner that's listed" {
  var work = ice_road()
  expect not work.add_element("PHOTOGRAPHS", 3, []) and not work.add_element("Text", 77, [])
  work.add_element("Text", 3, [])
  work.rename_element(2, "photographs")
  work.set_owner(2, 77)
  expect work.element(2) == Element { id: 2, name: "Text", owner: 3 }
  work.rename_element(2, "TEXT")
  work.set_owner(2, 1)
  expect work.elements.map(it => (it.name, it.owner)) == [("Photographs", 1), ("TEXT", 1)]
}

test "an element takes with it the contracts that cover nothing else, and the last one stays" {
  var work = ice_road()
  work.add_element("Text", 3, [2, 9])
  work.remove_element(1)
  expect work.contracts.map(it => (it.number, it.elements)) == [(2, [2]), (9, [2])]
  kept = copy work
  work.remove_element(2)
  expect work == kept and not work.put_contract(ice_road().contracts[0])
}

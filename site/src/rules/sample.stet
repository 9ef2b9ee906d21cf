// The works that a first visit opens with. They begin in the current year, so they're never stale.
import time { Date }
import ./block { Block }
import ./catalog { Axis }
import ./contract {
  Contract, ElementId, PartyId, Terms, to_sell, to_sell_exclusively, to_use, to_use_alone,
}
import ./picks { Picks }
import ./work { Library, Party, Work, first_element_id }

// A month, as the number of years from now and its number in that year.
type Month = (Int, Int)

// A line of the tables below. It runs from the start of one month to the end of another.
type Line = (PartyId, PartyId, Text, Text, Text, Month, Month, Terms)

// Meridian sells the Alps twice and audio that it never bought. Longitude's grant outlasts its own
// term, and Fernweh passes on what it may only use. Kaze has two routes to Japan.
const ice_road_lines: List<Line> = [
  (1, 2, "Europe,US,CA", "", "print,web,app", (0, 1), (2, 12), to_sell_exclusively),
  (1, 3, "Asia,Oceania", "", "print,web", (0, 1), (1, 12), to_sell),
  (2, 4, "DE,AT,CH", "de", "print,web", (0, 1), (0, 12), to_use_alone),
  (2, 5, "AT,CH", "de", "print", (0, 10), (1, 3), to_use_alone),
  (2, 6, "FR,BE,CH", "fr", "print,web,audio", (0, 3), (1, 6), to_use_alone),
  (2, 7, "GB,IE,US,CA", "en", "print,web,app", (0, 1), (1, 12), to_sell_exclusively),
  (7, 9, "US", "en", "web", (0, 7), (2, 6), to_use),
  (4, 10, "DE", "de", "web", (0, 4), (0, 9), to_use),
  (3, 8, "JP", "ja", "print,web", (0, 1), (1, 12), to_use),
  (1, 8, "JP", "ja", "print", (0, 1), (2, 12), to_use),
]

const ice_road_parties: List<Party> = [
  Party { id: 1, name: "Ingrid Solheim", role: :creator, x: 470, y: 0 },
  Party { id: 2, name: "Meridian Media", role: :group, x: 285, y: 190 },
  Party { id: 3, name: "Northlight Agency", role: :partner, x: 780, y: 190 },
  Party { id: 4, name: "Fernweh", role: :title, x: 0, y: 400 },
  Party { id: 5, name: "Alpenblick", role: :partner, x: 190, y: 400 },
  Party { id: 6, name: "Boussole", role: :title, x: 380, y: 400 },
  Party { id: 7, name: "Longitude", role: :title, x: 570, y: 400 },
  Party { id: 8, name: "Kaze Shobo", role: :partner, x: 760, y: 400 },
  Party { id: 9, name: "Harbor Review", role: :partner, x: 570, y: 580 },
  Party { id: 10, name: "Tagblatt", role: :partner, x: 0, y: 580 },
]

const city_lines: List<Line> = [
  (1, 2, "", "", "", (0, 1), (4, 12), to_sell_exclusively),
  (2, 1, "GB,IE", "en", "", (0, 1), (4, 12), to_use_alone),
  (2, 3, "Europe", "de", "print,web", (0, 2), (1, 1), to_use_alone),
  (2, 4, "Latin America,ES", "es", "web", (0, 6), (1, 5), to_use),
]

const city_parties: List<Party> = [
  Party { id: 1, name: "Longitude", role: :title, x: 150, y: 0 },
  Party { id: 2, name: "Meridian Media", role: :group, x: 150, y: 230 },
  Party { id: 3, name: "Fernweh", role: :title, x: 0, y: 430 },
  Party { id: 4, name: "El Faro Sur", role: :partner, x: 300, y: 430 },
]

// The photographs run out half a year before the text does, and Meridian has sold both for the
// whole year. Boussole has its own licence from the photographer.
const salt_lines: List<(Line, List<ElementId>)> = [
  ((1, 3, "Europe", "", "print,web", (0, 1), (1, 12), to_sell_exclusively), [1]),
  ((2, 3, "DE,AT,CH", "de", "print,web", (0, 1), (0, 6), to_sell), [2]),
  ((3, 4, "DE,AT", "de", "print", (0, 1), (0, 12), to_use), [1, 2]),
  ((3, 5, "FR,BE", "fr", "print,web", (0, 1), (0, 12), to_use_alone), [1]),
  ((2, 5, "FR", "fr", "print,web", (0, 1), (0, 12), to_use), [2]),
]

const salt_parties: List<Party> = [
  Party { id: 1, name: "Amara Okafor", role: :creator, x: 0, y: 0 },
  Party { id: 2, name: "Jonas Lindqvist", role: :creator, x: 400, y: 0 },
  Party { id: 3, name: "Meridian Media", role: :group, x: 110, y: 240 },
  Party { id: 4, name: "Fernweh", role: :title, x: 0, y: 480 },
  Party { id: 5, name: "Boussole", role: :title, x: 400, y: 480 },
]

pub fn library(year: Int) -> Library {
  var ice_road = Work(1, "The Last Ice Road", :photo_essay, ice_road_parties[0])
  var city = Work(2, "A City That Plans in Centuries", :article, city_parties[0])
  fill(edit ice_road, ice_road_parties, ice_road_lines, year)
  fill(edit city, city_parties, city_lines, year)
  Library { works: [ice_road, city, salt_harvest(year)] }
}

fn salt_harvest(year: Int) -> Work {
  var work = Work(3, "The Salt Harvest", :article, salt_parties[0])
  for party in salt_parties { work.put_party(party) }
  work.add_element("Photographs", salt_parties[1].id, [])
  for (line, elements) in salt_lines { sign(edit work, line, elements, year) }
  work
}

fn fill(edit work: Work, parties: [Party], lines: [Line], year: Int) {
  for party in parties { work.put_party(party) }
  for line in lines { sign(edit work, line, [first_element_id], year) }
}

fn sign(edit work: Work, line: Line, elements: [ElementId], year: Int) {
  (seller, buyer, territories, languages, formats, first, last, terms) = line
  scope = Block {
    territories: picks(:territory, territories),
    languages: picks(:language, languages),
    formats: picks(:format, formats),
    first: start_of(year + first.0, first.1).day_number(),
    last: start_of(year + last.0, last.1).with_day(31).day_number(),
  }

  work.put_contract(Contract { number: work.next_number(), seller, buyer, elements, scope, terms })
}

// The names are codes or groups, with commas between them. A blank stands for all.
fn picks(axis: Axis, names: Str) -> Picks {
  if names.is_empty() { return axis.whole() }
  var picked = Picks.empty()
  for name in names.split(',') {
    group = axis.groups().first_where(group => group.name == name)
    picked = picked.union(group?.picks else axis.known(name))
  }

  picked
}

fn start_of(year: Int, month: Int) -> Date { Date.of(year, month, 1) else panic("that's a month") }

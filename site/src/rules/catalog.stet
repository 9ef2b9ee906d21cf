// The territories, languages and formats that a contract can name.
import ./block { Block, calendar_end, calendar_start }
import ./picks { Index, Picks }
import ./territories { Region }

// The three ways in which a right is divided, apart from its days.
pub table Axis | label: Str    | whole_name: Str {
  territory    | "Territories" | "Worldwide"
  language     | "Languages"   | "All languages"
  format       | "Formats"     | "All formats"
}

pub data Entry { code: Text, name: Text }

// Entries that are often sold together, and are named together when they are.
pub data Group { name: Text, picks: Picks }

// An entry that stands for many countries or languages, and the region or the list that it
// completes.
pub data CatchAll { axis: Axis, index: Index, whole: Picks }

const places: List<Entry> =
  territories.all.map(place => Entry { code: place.code, name: place.name })

const languages: List<Entry> = [
  Entry { code: "en", name: "English" },
  Entry { code: "fr", name: "French" },
  Entry { code: "de", name: "German" },
  Entry { code: "es", name: "Spanish" },
  Entry { code: "pt", name: "Portuguese" },
  Entry { code: "it", name: "Italian" },
  Entry { code: "nl", name: "Dutch" },
  Entry { code: "da", name: "Danish" },
  Entry { code: "no", name: "Norwegian" },
  Entry { code: "sv", name: "Swedish" },
  Entry { code: "fi", name: "Finnish" },
  Entry { code: "pl", name: "Polish" },
  Entry { code: "cs", name: "Czech" },
  Entry { code: "el", name: "Greek" },
  Entry { code: "uk", name: "Ukrainian" },
  Entry { code: "ru", name: "Russian" },
  Entry { code: "tr", name: "Turkish" },
  Entry { code: "ar", name: "Arabic" },
  Entry { code: "he", name: "Hebrew" },
  Entry { code: "hi", name: "Hindi" },
  Entry { code: "zh", name: "Chinese" },
  Entry { code: "ja", name: "Japanese" },
  Entry { code: "ko", name: "Korean" },
  Entry { code: "other", name: "Other languages" },
]

const formats: List<Entry> = [
  Entry { code: "print", name: "Print" },
  Entry { code: "web", name: "Web" },
  Entry { code: "app", name: "App" },
  Entry { code: "newsletter", name: "Newsletter" },
  Entry { code: "social", name: "Social" },
  Entry { code: "audio", name: "Audio" },
  Entry { code: "book", name: "Book" },
]

const territory_groups: List<Group> = Region.all.map(region_group)
  + [Group { name: "Nordics", picks: Axis.territory.known("DK NO SE FI IS") }]

const short_country_names: List<Group> = [
  Group { name: "UK", picks: Axis.territory.known("GB") },
  Group { name: "USA", picks: Axis.territory.known("US") },
  Group { name: "UAE", picks: Axis.territory.known("AE") },
]

pub const catch_alls: List<CatchAll> = territories.all
    .filter(place => place.code.ends_with("+"))
    .map(place => catch_all(:territory, place.code, region_group(place.region).picks))
  + [catch_all(:language, "other", Axis.language.whole())]

// Every right that there is, which is what an element's owner starts with.
pub const everything = Block {
  territories: Axis.territory.whole(),
  languages: Axis.language.whole(),
  formats: Axis.format.whole(),
  first: calendar_start,
  last: calendar_end,
}

pub fn Axis.entries(self) -> [Entry] {
  match self {
    :territory => places
    :language => languages
    :format => formats
  }
}

// A group comes before any smaller one that's inside it.
pub fn Axis.groups(self) -> [Group] {
  if self is :territory { territory_groups } else { [] }
}

// What people type for an entry, which is neither its code nor part of its name.
pub fn Axis.short_names(self) -> [Group] {
  if self is :territory { short_country_names } else { [] }
}

pub fn Axis.whole(self) -> Picks {
  var picks = Picks.empty()
  for index in 0..@entries().size { picks = picks.union(Picks.only(index)) }
  picks
}

pub fn Axis.picks_in(self, block: Block) -> Picks {
  match self {
    :territory => block.territories
    :language => block.languages
    :format => block.formats
  }
}

// One entry, or else the whole list.
pub fn Axis.narrowed_to(self, only: Index?) -> Picks {
  if only is some(index) { Picks.only(index) } else { @whole() }
}

pub fn Axis.codes(self, picks: Picks) -> List<Text> {
  picks.indexes().map(index => @entries()[index].code)
}

// Returns none if any of the codes is unknown.
pub fn Axis.read(self, codes: [Text]) -> Picks? {
  var indexes = List<Index>()
  for code in codes {
    indexes.push(try @entries().find_where(entry => entry.code == code))
  }

  Picks.of(indexes)
}

// This is for codes that are written in the source, with spaces between them.
pub fn Axis.known(self, codes: Str) -> Picks {
  @read(codes.words().list().map(code => "{code}")) else panic("the catalog has these codes")
}

fn catch_all(axis: Axis, code: Str, whole: Picks) -> CatchAll {
  CatchAll { axis, index: axis.known(code).first(), whole }
}

fn region_group(region: Region) -> Group {
  codes = territories.all.filter(place => place.region == region).map(place => place.code)
  Group { name: region.label, picks: Axis.territory.known(codes.join(" ")) }
}

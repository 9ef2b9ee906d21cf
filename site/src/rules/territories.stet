// The world, divided so that every place is in exactly one territory. A file names a territory by
// its code, so these can be reordered. There's room for 64, but a new one would be missing from
// every contract that has been saved, even a worldwide one, so reading a file would have to fill it
// in.

pub table Region | label: Str {
  north_america  | "North America"
  latin_america  | "Latin America"
  europe         | "Europe"
  middle_east    | "Middle East"
  africa         | "Africa"
  asia           | "Asia"
  oceania        | "Oceania"
}

// `tile` is the territory's column and row on the map. A code that ends in + is the rest of a
// region.
pub data Territory { code: Text, name: Text, region: Region, tile: (Int, Int) }

pub const all: List<Territory> = [
  Territory { code: "CA", name: "Canada", region: :north_america, tile: (1, 2) },
  Territory { code: "US", name: "United States", region: :north_america, tile: (1, 3) },
  Territory { code: "MX", name: "Mexico", region: :latin_america, tile: (1, 4) },
  Territory { code: "CO", name: "Colombia", region: :latin_america, tile: (2, 5) },
  Territory { code: "PE", name: "Peru", region: :latin_america, tile: (2, 6) },
  Territory { code: "BR", name: "Brazil", region: :latin_america, tile: (3, 6) },
  Territory { code: "CL", name: "Chile", region: :latin_america, tile: (2, 7) },
  Territory { code: "AR", name: "Argentina", region: :latin_america, tile: (3, 7) },
  Territory { code: "LA+", name: "Rest of Latin America", region: :latin_america, tile: (3, 5) },
  Territory { code: "GB", name: "United Kingdom", region: :europe, tile: (6, 2) },
  Territory { code: "IE", name: "Ireland", region: :europe, tile: (5, 2) },
  Territory { code: "FR", name: "France", region: :europe, tile: (6, 4) },
  Territory { code: "BE", name: "Belgium", region: :europe, tile: (6, 3) },
  Territory { code: "NL", name: "Netherlands", region: :europe, tile: (7, 3) },
  Territory { code: "DE", name: "Germany", region: :europe, tile: (8, 3) },
  Territory { code: "AT", name: "Austria", region: :europe, tile: (8, 4) },
  Territory { code: "CH", name: "Switzerland", region: :europe, tile: (7, 4) },
  Territory { code: "IT", name: "Italy", region: :europe, tile: (8, 5) },
  Territory { code: "ES", name: "Spain", region: :europe, tile: (6, 5) },
  Territory { code: "PT", name: "Portugal", region: :europe, tile: (5, 5) },
  Territory { code: "DK", name: "Denmark", region: :europe, tile: (8, 2) },
  Territory { code: "NO", name: "Norway", region: :europe, tile: (8, 1) },
  Territory { code: "SE", name: "Sweden", region: :europe, tile: (9, 1) },
  Territory { code: "FI", name: "Finland", region: :europe, tile: (10, 1) },
  Territory { code: "IS", name: "Iceland", region: :europe, tile: (5, 1) },
  Territory { code: "PL", name: "Poland", region: :europe, tile: (9, 3) },
  Territory { code: "CZ", name: "Czechia", region: :europe, tile: (9, 4) },
  Territory { code: "HU", name: "Hungary", region: :europe, tile: (9, 5) },
  Territory { code: "RO", name: "Romania", region: :europe, tile: (10, 4) },
  Territory { code: "GR", name: "Greece", region: :europe, tile: (10, 5) },
  Territory { code: "UA", name: "Ukraine", region: :europe, tile: (10, 3) },
  Territory { code: "EU+", name: "Rest of Europe", region: :europe, tile: (10, 2) },
  Territory { code: "TR", name: "Türkiye", region: :middle_east, tile: (11, 5) },
  Territory { code: "IL", name: "Israel", region: :middle_east, tile: (10, 6) },
  Territory { code: "SA", name: "Saudi Arabia", region: :middle_east, tile: (11, 6) },
  Territory { code: "AE", name: "United Arab Emirates", region: :middle_east, tile: (12, 6) },
  Territory { code: "ME+", name: "Rest of the Middle East", region: :middle_east, tile: (12, 5) },
  Territory { code: "MA", name: "Morocco", region: :africa, tile: (7, 6) },
  Territory { code: "EG", name: "Egypt", region: :africa, tile: (9, 6) },
  Territory { code: "NG", name: "Nigeria", region: :africa, tile: (7, 7) },
  Territory { code: "KE", name: "Kenya", region: :africa, tile: (9, 7) },
  Territory { code: "ZA", name: "South Africa", region: :africa, tile: (8, 8) },
  Territory { code: "AF+", name: "Rest of Africa", region: :africa, tile: (8, 7) },
  Territory { code: "CN", name: "China", region: :asia, tile: (14, 4) },
  Territory { code: "JP", name: "Japan", region: :asia, tile: (16, 3) },
  Territory { code: "KR", name: "South Korea", region: :asia, tile: (15, 3) },
  Territory { code: "TW", name: "Taiwan", region: :asia, tile: (15, 5) },
  Territory { code: "HK", name: "Hong Kong", region: :asia, tile: (14, 5) },
  Territory { code: "IN", name: "India", region: :asia, tile: (13, 5) },
  Territory { code: "TH", name: "Thailand", region: :asia, tile: (14, 6) },
  Territory { code: "SG", name: "Singapore", region: :asia, tile: (14, 7) },
  Territory { code: "ID", name: "Indonesia", region: :asia, tile: (15, 7) },
  Territory { code: "AS+", name: "Rest of Asia", region: :asia, tile: (13, 4) },
  Territory { code: "AU", name: "Australia", region: :oceania, tile: (15, 8) },
  Territory { code: "NZ", name: "New Zealand", region: :oceania, tile: (16, 8) },
  Territory { code: "OC+", name: "Rest of Oceania", region: :oceania, tile: (16, 7) },
]

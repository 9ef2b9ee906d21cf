import ./catalog { Axis, everything }

const named_africa = "MA EG NG KE ZA"

fn about(rights: Rights) -> Text? { about_any([rights]) }

fn market(territories: Str, languages: Str, last: Int = 9) -> Rights {
  Rights.of(Block {
    ..everything,
    territories: Axis.territory.known(territories),
    languages: Axis.language.known(languages),
    last,
  })
}

test "an entry by itself is named just if it stands for many" {
  for place in Axis.territory.entries() {
    expected =
      "“{place.name}” stands for many, so check which countries the contracts really cover."
    expect about(market(place.code, "en"))
      == if place.name.starts_with("Rest of") { some(expected) } else { none }
  }

  for language in Axis.language.entries() {
    expected =
      "“{language.name}” stands for many, so check which languages the contracts really cover."
    expect about(market("JP", language.code))
      == if language.name == "Other languages" { some(expected) } else { none }
  }
}

test "several entries share one sentence, which leaves out one whose region is whole" {
  expect about(market("AF+ EU+ AU NZ OC+", "en other"))
    == "“Rest of Europe”, “Rest of Africa” and “Other languages” stand for many, "
      + "so check which countries or languages the contracts really cover."
}

test "there's nothing to check in every right, or in none" {
  expect about(Rights.of(everything)) is none and about(Rights.empty()) is none
}

test "a region may be in pieces, but has to be whole wherever the rest of it is included" {
  rest = market("AF+", "en")
  expect about(rest.union(market(named_africa, "en fr", last: 10))) is none
  expect about(rest.union(market(named_africa, "en fr", last: 8))) == about(rest)
  expect about(rest.union(market(named_africa, "fr"))) == about(rest)
  expect about(rest.union(market("MA EG NG KE", "en"))) == about(rest)
}

test "a whole region for one element doesn't vouch for the rest of it for another" {
  rest = market("AF+", "en")
  expect about_any([market("{named_africa} AF+", "en"), rest]) == about(rest)
}

import ./catalog
import ./territories

fn places(codes: Str) -> Text { name(:territory, Axis.territory.known(codes)) }

fn all_but(axis: Axis, codes: Str) -> Picks { axis.whole().without(axis.known(codes)) }

fn term(first: DayNumber, last: DayNumber) -> Block { Block { ..catalog.everything, first, last } }

test "territories are named by their groups, or by what's left out" {
  expect places("DE AT") == "Germany, Austria"
  expect places("US CA FR") == "North America, France"
  expect places("DK NO SE FI") == "Nordics except Iceland"
  expect name(:territory, Axis.territory.whole()) == "Worldwide"
  expect name(:territory, all_but(:territory, "US CA JP"))
    == "Worldwide except North America, Japan"
  expect name(:language, all_but(:language, "en")) == "All languages except English"
}

test "a label falls back on codes, and then on a count" {
  expect brief(:territory, Axis.territory.known("US CA")) == "North America"
  expect brief(:territory, Axis.territory.known("DE AT CH")) == "DE AT CH"
  expect brief(:language, Axis.language.known("en fr de")) == "3 languages"
}

test "grouping names each entry exactly once" (axis: Axis, wanted: Picks) {
  picks = wanted.shared_with(axis.whole())
  named = grouped(axis, picks).flat_map(group => group.picks.indexes())
  expect named.sorted() == picks.indexes()
  expect axis.read(axis.codes(picks)) == picks
}

test "both ends of a term count" {
  expect days(term(0, 30)) == "1 Jan 1970 – 31 Jan 1970" and day_count(term(0, 30)) == "31 days"
  expect days(term(31, 31)) == "1 Feb 1970" and day_count(term(31, 31)) == "1 day"
  expect days(term(0, calendar_end)) == "From 1 Jan 1970"
    and day_count(term(0, calendar_end)) is none
  expect days(term(calendar_start, 0)) == "Until 1 Jan 1970"
  expect days(catalog.everything) == "At any time"
}

test "each territory has a tile of its own" {
  expect Set.of(territories.all.map(place => place.tile)).size == territories.all.size
}

// Reads a name as a person would.
fn meaning(axis: Axis, words: Str) -> Picks {
  (named, left_out) = words.cut_text(" except ")
  if left_out is some(rest) { return meaning(axis, named).without(meaning(axis, rest)) }
  var picks = Picks.empty()
  for part in named.split_text(", ") {
    if part == axis.whole_name { picks = axis.whole() }
    if axis.groups().first_where(it => it.name == part) is some(group) {
      picks = picks.union(group.picks)
    }

    if axis.entries().find_where(it => it.name == part) is some(at) {
      picks = picks.union(Picks.only(at))
    }
  }

  picks
}

test "a name means exactly what was picked" (axis: Axis, regions: [Bool; 8], flipped: List<u8>) {
  var picks = Picks.empty()
  for at, group in axis.groups() {
    if regions[at] { picks = picks.union(group.picks) }
  }

  for number in flipped { picks = picks.toggled(Int(number) % axis.entries().size) }
  for chosen in [picks, axis.whole().without(picks)] {
    expect meaning(axis, name(axis, chosen)) == chosen
  }
}

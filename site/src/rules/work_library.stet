// All the works that a browser or a file has, and how they're read.
part of work

pub data Library { works: List<Work> } where not works.is_empty(), "has no works"
pub Library is Json { is_saved = true }

pub data Unreadable { reason: Text }

// Returns the id that the work is given, or none if it's here already, with or without a number.
// Nothing is ever replaced, so a different work with the same title gets a number after it.
pub fn Library.add(edit self, take work: Work) -> Int? {
  claim if result is some(id) {
    @works.size == (old @works).size + 1
      and @works[..@works.size - 1] == old @works
      and (every other in old @works { other.id != id })
      and @works.last() is some(added)
      and added == Work { ..old work, id, title: added.title }
  } else {
    identical(self, old self) and any other in @works {
      other == Work { ..old work, id: other.id, title: other.title }
    }
  }

  title = copy work.title
  var count = 1
  while @works.any(other => other.title == work.title) {
    for other in @works {
      // An id only means something in one library, so it mustn't make two works differ.
      work.id = other.id
      if work == other { return none }
    }

    count += 1
    work.title = "{title} ({count})"
  }

  id = next_after(@works.map(other => other.id))
  @works.push(Work { ..work, id })
  id
}

// Reads a file or what the browser has saved. A file that was edited by hand may repeat an id, or
// misspell a name. That mustn't be skipped, since a contract with no `last_day` never ends.
pub fn Library.read(text: Str, skips_unknown_names: Bool = false) -> Library fails Unreadable {
  library = json.decode_strict<Library>(
    text,
    ignores_unknown_names: skips_unknown_names,
  ) catch error {
    fail Unreadable { reason: "{error}" }
  }

  if not are_distinct(library.works.map(work => work.id)) {
    fail Unreadable { reason: "two works have one id" }
  }

  library
}

fn are_distinct(ids: [Int]) -> Bool { Set.of(ids).size == ids.size }

// A licence for Ghana is entered as "Rest of Africa", and so seems to cover Senegal. This warns of
// that.
import ./block { Block }
import ./catalog { CatchAll, catch_alls }
import ./rights { Rights }

// It's none if no entry needs checking. Each set is judged by itself, so all of Africa for one
// element doesn't vouch for another.
pub fn about_any(sets: [Rights]) -> Text? {
  vague = catch_alls.filter(entry => sets.any(rights => needs_checking(entry, rights)))
  (first, last) = (try vague.first(), try vague.last())
  earlier = vague[..vague.size - 1].map(quoted).join(", ")
  subject = if vague.size == 1 {
    "{quoted(last)} stands"
  } else {
    "{earlier} and {quoted(last)} stand"
  }

  things = match (first.axis, last.axis) {
    (:territory, :territory) => "countries"
    (:territory, _) => "countries or languages"
    else => "languages"
  }

  "{subject} for many, so check which {things} the contracts really cover."
}

// The rights have the entry somewhere without all that it completes. So all of Africa in print
// doesn't vouch for the rest of Africa on the web.
fn needs_checking(entry: CatchAll, rights: Rights) -> Bool {
  rights.blocks.any(block => {
    if not entry.axis.picks_in(block).has(entry.index) { return false }
    completed = if entry.axis is :territory {
      Block { ..block, territories: entry.whole }
    } else {
      Block { ..block, languages: entry.whole }
    }

    not Rights.of(completed).without(rights).is_empty()
  })
}

fn quoted(entry: CatchAll) -> Text { "“{entry.axis.entries()[entry.index].name}”" }

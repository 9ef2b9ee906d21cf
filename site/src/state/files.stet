// Takes the works out of the browser as a file, and brings them back in.
import browser
import json
import widgets/toasts
import ../rules/work { Library }
import ./library

pub fn download() {
  text = json.pretty(json.encode(Library { works: library.works }))
  Files.download(File([text], "rights-chains-{library.today}.json"))
}

pub fn download_unread() {
  if library.unread is some(text) { Files.download(File([text], "rights-chains-unread.json")) }
}

pub action import_works(file: File) {
  queue if running

  name = Files.name(file)
  text = await Files.read_text(file) else return refuse(name, "it isn't text")
  found = Library.read(text) catch problem { return refuse(name, problem.reason) }
  added = library.add_works(found.works) else return
  if added == 0 {
    toasts.show("Every work in {name} is here already.")
  } else {
    library.offer_undo("Added {added.with_noun("work", "works")} from {name}.")
  }
}

fn refuse(name: Str, reason: Str) {
  toasts.show(
    "Nothing was added, since {name} isn't a Rights Chains file ({reason}).",
    kind: :error,
    duration: 12s,
  )
}

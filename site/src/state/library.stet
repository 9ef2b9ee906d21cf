// The works that this browser has saved, and the one that's open.
import locale
import storage
import time { Date }
import extra/undo
import widgets/toasts
import ../rules/sample
import ../rules/work { Library, Work }

pub var today = local_today()

// Works used to be kept in `:local`. Those that are there stand in until the first save.
var local_text = Storage.get(:local, "library")
var local_works = read_saved(@local_text else "")
var first_works = @local_works else sample.library(@today.year)

// This area, unlike `:local`, keeps the last minute's saves if the browser is killed.
live saved = storage.slot(
  "library",
  @first_works,
  area: :unsent,
  from_text: read_saved,
  on.outside_change: catch_up(),
)

var open_id = Storage.get(:local, "last-opened")?.to_int() else 1

// Each step has the works, and the id of the one that was open.
var history = undo.History<(Library, Int)>.new(max_steps: 200)

pub live works: List<Work> = @saved.value.works
pub live work: Work = @works.first_where(it => it.id == @open_id) else @works[0]

// A choice of elements starts over when this changes, since the same id may then be another
// element.
pub live element_ids = (@work.id, @work.elements.map(element => element.id))

pub live can_undo = @history.can_undo()
pub live can_redo = @history.can_redo()

pub live is_unreadable = @saved.is_unreadable
  or (@saved.found is none and @local_text is not none and @local_works is none)

// Saved text that couldn't be read. It's still there after the samples are saved in its place.
pub var unread: Text? = find_unread()

// A page that's left open overnight moves on to the new day. It looks as each minute begins, which
// meets midnight in any time zone, and catches up soon after the computer has slept.
task keep_the_date {
  loop {
    await sleep(Duration.from_ms(60_000 - Clock.now().ms().floor_mod(60_000)))
    @today = local_today()
  }
}

// If another tab deletes the open work, the one that takes its place stays open.
task keep_the_open_work {
  restart on @work.id

  @open_id = @work.id
}

pub fn open(id: Int) {
  @open_id = id
  _ = Storage.set(:local, "last-opened", "{id}")
}

// Opens the first of them that's new, and returns how many were. It's none if it was refused.
pub fn add_works(more: [Work]) -> Int? {
  var library = copy @saved.value, ids = List<Int>()
  for one in more {
    if library.add(one) is some(id) { ids.push(id) }
  }

  if not save(library) { return none }
  if ids.first() is some(id) { open(id) }
  ids.size
}

// There's always one work left.
pub fn delete_work() {
  (title, others) = (copy @work.title, @works.filter(it => it.id != @work.id))
  if others.is_empty() or not save(Library { works: others }) { return }
  open(others[0].id)
  offer_undo("Deleted “{title}”.")
}

// Returns false if it was refused.
pub fn change_work(make_change: fn(edit Work)) -> Bool {
  var library = copy @saved.value
  for edit each_work in library.works {
    if each_work.id == @work.id { make_change(edit each_work) }
  }

  save(library)
}

pub fn undo_change() {
  var state = (copy @saved.value, @work.id)
  if @history.undo(edit state) { restore(state) }
}

pub fn redo_change() {
  var state = (copy @saved.value, @work.id)
  if @history.redo(edit state) { restore(state) }
}

// The offer is withdrawn at the next change, since its button would then undo that one.
pub action offer_undo(news: Text) {
  restart if running

  if await toasts.show_with_button(news, "Undo", duration: 6s) { undo_change() }
}

// The history is forgotten, since Undo would erase what another tab did.
fn catch_up() {
  @unread = find_unread()
  offer_undo.stop()
  @history.clear()
}

// Every change goes through here, as one step that can be undone.
fn save(library: Library) -> Bool {
  if library == @saved.value { return true }
  before = (copy @saved.value, @work.id)
  if not write(library) { return false }
  @history.record(before)
  true
}

// It opens the work that changes, so that the effect can be seen. If the step only takes works
// away, it opens the one that was open back then.
fn restore(state: (Library, Int)) {
  (library, open_then) = state
  changed = library.works.first_where(it => not @works.has(it))?.id
  if write(library) { open(changed else open_then) }
}

// A change is refused if the works that it was made from are no longer the newest, since it would
// erase what another tab did.
fn write(library: Library) -> Bool {
  offer_undo.stop()
  seen = copy @saved.value
  is_written = @saved.change(newest => {
    if newest != seen { return false }
    newest = library
    true
  })

  if not is_written {
    catch_up()
    toasts.show(
      "Another tab had just changed your works, so this wasn't saved. Try it again.",
      kind: :error,
    )
  }

  is_written
}

// A later version of the page may have saved fields that this one doesn't know.
fn read_saved(text: Str) -> Library? {
  Library.read(text, skips_unknown_names: true) catch _ { none }
}

fn find_unread() -> Text? {
  ["library", "library.unread"]
    .flat_map(name => [Storage.get(:unsent, name), Storage.get(:local, name)])
    .filter_map(text => text)
    .first_where(text => read_saved(text) is none)
}

fn local_today() -> Date { locale.local_date(Clock.now()) else time.date(Clock.now()) }

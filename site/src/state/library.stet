// The works that this browser has saved, and the one that's open.
import locale
import storage
import time { Date }
import ../rules/sample
import ../rules/work { Library, Work }

pub var today = local_today()

live saved = storage.slot("library", sample.library(@today.year), from_text: read_saved)
var open_id = 1

pub live works: List<Work> = @saved.value.works
pub live work: Work = @works.first_where(it => it.id == @open_id) else @works[0]

pub fn open(id: Int) { @open_id = id }

fn read_saved(text: Str) -> Library? {
  Library.read(text) catch _ { none }
}

fn local_today() -> Date { locale.local_date(Clock.now()) else time.date(Clock.now()) }

// A field for a day, which keeps whatever is typed in it, and says if that isn't a date.
import editing { Draft }
import time { Date }
import ./day_entry { DayEntry }

pub view DayField(id: HtmlName, label: Str, entry: DayEntry, on.change: DayEntry) {
  // A field that's tied to a plain var loses a slip at the next click elsewhere.
  var draft = Draft<Date?>.of(entry.to_date())
  live refused = "#{id}:invalid"

  fn report() {
    shown = match @draft.value() {
      _ if not Window.find(@refused, "id").is_empty() => DayEntry.mistyped
      some(date) => DayEntry.date(date)
      else => if @draft.text().is_empty() { DayEntry.blank } else { DayEntry.mistyped }
    }

    if shown != entry { on.change(shown) }
  }

  task follow_the_entry {
    restart on entry

    if entry is :date(date) { @draft.set(date) }
  }

  // A field sends no input event as it goes between blank and half typed.
  task watch_for_a_slip {
    loop {
      report()
      await Window.wait_for_match(@refused)
    }
  }

  <label>
    {label}
    <input id={id} type="date" min="1000-01-01" value={edit @draft} on.input={report()}/>
  </label>
}

// The dialog that's open, if any.
import ./library

pub type Form = ending(number: Int)

pub var form: Form? = none

// Another tab can delete the work that a dialog is about.
task close_with_the_work {
  restart on library.work.id

  close()
}

pub fn open(chosen: Form) { @form = chosen }

pub fn close() { @form = none }

// What the person is looking at.
import ./library

// The contracts that the diagram picks out, while a problem is pointed at.
pub var pointed_at: List<Int> = []

task start_afresh {
  restart on library.work.id

  @pointed_at = []
}

pub fn point_at(numbers: [Int]) { @pointed_at = numbers }

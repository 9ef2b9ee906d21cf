import ./contract { to_sell, to_use, to_use_alone }
import ./small_world { span, wired }
import ./work { Party }

const term = span(:both, 1, 30)

fn stories(contracts: [Contract]) -> List<Text> {
  var work = Work(1, "A test", :article, Party { id: 0, name: "Ann", role: :creator, x: 0, y: 0 })
  for at, name in ["Bo", "Cy", "Di"] {
    work.put_party(Party { id: at + 1, name, role: :title, x: 0, y: 0 })
  }

  each_one = element_survey.of_each(work.elements, contracts)
  problems.in_order(problems.find(each_one), contracts, :check)
    .map(it => "{it.fault.kind().heading}. {of(work, each_one, it)}")
}

test "a clash is told from the side of the exclusive, whichever came first" {
  expect stories(wired([(0, 1, term, to_use), (0, 2, term, to_use_alone)]))
    == ["Sold twice. Ann promised these to Cy alone, and also sold them to Bo:"]
}

test "a clash between branches names both sellers, and starts with the exclusive that counts" {
  expect stories(wired([
    (0, 1, term, to_sell),
    (1, 2, term, to_use_alone),
    (0, 3, term, to_use_alone),
  ]))
    == [
      "Sold twice. Ann promised these to Di alone, and also sold them to Bo:",
      "Rival grants. Ann promised these to Di alone, but Bo sold them to Cy:",
      "No exclusive to give. Bo granted these to Cy exclusively, but has no exclusive to pass on:",
    ]
}

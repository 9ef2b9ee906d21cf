// Lays the parties out as a tree, with the owners at the top and each buyer below its sellers.
import graph
import ../rules/contract { PartyId }
import ../rules/work { Party, Work, farthest }
import ./detours
import ./geometry { Point, column_width, most_in_a_row }

const row_height = 200.0

// What a wire that hangs between two level cards adds to the space under them.
const room_to_hang = 95.0

data Link { seller: PartyId, buyer: PartyId }

pub fn tidied(work: Work) -> List<Party> {
  links = downward_links(work)
  var rows = rows_of(work.parties, links)

  // A party takes a column for each label above it.
  widths =
    Map.of(work.parties, it => (it.id, detours.label_columns(wire_counts(work, rows, it.id).0)))

  // A buyer hangs under the lowest of its sellers.
  var parents = Map<PartyId, PartyId>()
  for link in links.sorted_by(it => rows[it.seller]) { parents[link.buyer] = link.seller }
  var columns = Map<PartyId, F64>(), next_column = 0.0
  for root in work.parties
      .filter(it => not parents.has(it.id))
      .sorted_by(it => not work.is_owner(it.id)) {
    hang(root.id, parents, widths, edit columns, edit next_column)
  }

  // A very large work would be a tower if its rows didn't grow with it.
  longest =
    max(most_in_a_row, (F64(widths.values().sum()) * 1.2).sqrt().to_int_clamped(0, farthest))
  if next_column > F64(longest) {
    for row, line in wrapped(work, rows, columns, widths, longest) {
      // Whole columns leave lanes between the cards, for the wires to the rows below.
      var column = (longest - line.sum(id => widths[id])) / 2
      for id in line {
        (rows[id], columns[id]) = (row, F64(column) + F64(widths[id] - 1) / 2.0)
        column += widths[id]
      }
    }
  }

  tops = heights(work, rows)
  work.parties.map(party => {
    geometry.placed(party, Point { x: columns[party.id] * column_width, y: tops[rows[party.id]] })
  })
}

// A new party goes under the diagram, beside any others there that haven't been wired up yet.
pub fn free_place(work: Work) -> Point {
  last = work.parties.max_by(it => (it.y, it.x)) else panic("a work has an owner")
  at = geometry.middle(last)
  if not is_wired(work, last.id) { return Point { x: at.x + column_width, y: at.y } }
  Point { x: F64(work.party(work.first_owner())?.x else 0), y: at.y + row_height }
}

// Puts the parties side by side, centered some rows under a work's owner at the origin.
pub fn in_a_row(parties: [Party], row: Int) -> List<Party> {
  List.filled_by(parties.size, at => {
    column = F64(at) - F64(parties.size - 1) / 2.0
    geometry.placed(parties[at], Point { x: column * column_width, y: F64(row) * row_height })
  })
}

fn is_wired(work: Work, party: PartyId) -> Bool {
  work.is_owner(party) or work.contracts.any(it => it.buyer == party or it.seller == party)
}

// How many of the party's wires go to the rows above it, and how many to others in its own row.
fn wire_counts(work: Work, rows: Map<PartyId, Int>, party: PartyId) -> (Int, Int) {
  others = work.contracts
    .filter(it => it.seller == party or it.buyer == party)
    .map(it => rows[if it.seller == party { it.buyer } else { it.seller }])
  (others.count(row => row < rows[party]), others.count(row => row == rows[party]))
}

// Cuts each row of the tree into lines of at most `longest` columns. In a row, those who sell come
// last, next to their buyers. The owners come before all, and those with no contracts after all.
fn wrapped(
  work: Work,
  rows: Map<PartyId, Int>,
  columns: Map<PartyId, F64>,
  widths: Map<PartyId, Int>,
  longest: Int,
) -> List<List<PartyId>> {
  tiers =
    Map.of(work.parties, it => (it.id, if is_wired(work, it.id) { rows[it.id] } else { rows.size }))
  by_turn = tiers.keys().sorted_by(id => {
    (tiers[id], not work.is_owner(id), work.contracts.any(it => it.seller == id), columns[id])
  })

  var lines = List<List<PartyId>>()
  for id in by_turn {
    if lines.last() is some(line)
        and tiers[line[0]] == tiers[id]
        and line.sum(it => widths[it]) + widths[id] <= longest {
      lines[lines.size - 1].push(id)
    } else {
      lines.push([id])
    }
  }

  lines.map(line => line.sorted_by(id => columns[id]))
}

// How far down each row is. There's room above a card for the labels of all the wires that come
// down to it, and below it for those to others in its row.
fn heights(work: Work, rows: Map<PartyId, Int>) -> List<F64> {
  count = (rows.values().max() else 0) + 1
  var from_above = List.filled(count, 0), level = List.filled(count, 0)
  for id, row in rows {
    (up, across) = wire_counts(work, rows, id)
    (from_above[row], level[row]) = (max(from_above[row], up), max(level[row], across))
  }

  var tops: List<F64> = [0.0]
  for row in 1..count {
    rise = if from_above[row] > 1 { detours.rise_to_fan_out(from_above[row]) } else { row_height }
    tops.push(tops[row - 1] + rise + F64(level[row - 1]) * room_to_hang)
  }

  tops
}

// Leaves out each contract that would close a circle, or lead to an owner.
fn downward_links(work: Work) -> List<Link> {
  var links = List<Link>()
  for contract in work.contracts {
    below = graph.reachable(
      [contract.buyer],
      party => links.filter(it => it.seller == party).map(it => it.buyer),
    )
    if not work.is_owner(contract.buyer) and not below.has(contract.seller) {
      links.push(Link { seller: contract.seller, buyer: contract.buyer })
    }
  }

  links
}

// A party's row is the length of the longest chain above it, which can't have more links than there
// are parties.
fn rows_of(parties: [Party], links: [Link]) -> Map<PartyId, Int> {
  var rows = Map.of(parties, party => (party.id, 0))
  for _ in parties {
    for link in links {
      rows[link.buyer] = max(rows[link.buyer], rows[link.seller] + 1)
    }
  }

  rows
}

// A party with no buyers takes the next columns, and any other is centered over its buyers.
fn hang(
  party: PartyId,
  parents: Map<PartyId, PartyId>,
  widths: Map<PartyId, Int>,
  edit columns: Map<PartyId, F64>,
  edit next_column: F64,
) {
  (first_column, placed) = (copy next_column, columns.size)
  for child, parent in parents {
    if parent == party { hang(child, parents, widths, edit columns, edit next_column) }
  }

  spare = max(first_column + F64(widths[party]) - next_column, 0.0)
  for below in columns.keys()[placed..] { columns[below] += spare / 2.0 }
  next_column += spare
  columns[party] = (first_column + next_column - 1.0) / 2.0
}

// Lays the parties out as a tree, with the owners at the top and each buyer below its sellers.
import graph
import ../rules/contract { PartyId }
import ../rules/work { Party, Work }
import ./geometry { Point }

const column_width = 195.0
const row_height = 200.0

// A row that's any longer can't be read when the whole diagram is shown.
const most_in_a_row = 7

// What one more label adds to the space between two rows, and what a wire that hangs there does.
const room_for_a_label = 70.0
const room_to_hang = 95.0

data Link { seller: PartyId, buyer: PartyId }

pub fn tidied(work: Work) -> List<Party> {
  links = downward_links(work)
  var rows = rows_of(work.parties, links)

  // A buyer hangs under the lowest of its sellers.
  var parents = Map<PartyId, PartyId>()
  for link in links.sorted_by(it => rows[it.seller]) { parents[link.buyer] = link.seller }
  var columns = Map<PartyId, F64>(), next_column = 0.0
  for root in work.parties
      .filter(it => not parents.has(it.id))
      .sorted_by(it => not work.is_owner(it.id)) {
    hang(root.id, parents, edit columns, edit next_column)
  }

  if next_column > F64(most_in_a_row) {
    lines = wrapped(work, rows, columns)
    widest = lines.map(line => line.size).max() else 0
    for row, line in lines {
      // Whole columns leave lanes between the cards, for the wires to the rows below.
      for at, id in line {
        (rows[id], columns[id]) = (row, F64(at + (widest - line.size) / 2))
      }
    }
  }

  tops = heights(work, rows)
  work.parties.map(party => {
    geometry.placed(party, Point { x: columns[party.id] * column_width, y: tops[rows[party.id]] })
  })
}

// A new party goes under the diagram, beside any others there that haven't been wired up yet.
pub fn free_place(work: Work) -> Point {
  last = work.parties.max_by(it => (it.y, it.x)) else panic("a work has an owner")
  at = geometry.middle(last)
  if not is_wired(work, last.id) { return Point { x: at.x + column_width, y: at.y } }
  Point { x: F64(work.party(work.first_owner())?.x else 0), y: at.y + row_height }
}

// Puts the parties side by side, centered some rows under a work's owner at the origin.
pub fn in_a_row(parties: [Party], row: Int) -> List<Party> {
  List.filled_by(parties.size, at => {
    column = F64(at) - F64(parties.size - 1) / 2.0
    geometry.placed(parties[at], Point { x: column * column_width, y: F64(row) * row_height })
  })
}

fn is_wired(work: Work, party: PartyId) -> Bool {
  work.is_owner(party) or work.contracts.any(it => it.buyer == party or it.seller == party)
}

// Cuts each row of the tree into even lines. In a row, those who sell come last, next to their
// buyers. The owners come before all, and the parties with no contracts after all.
fn wrapped(work: Work, rows: Map<PartyId, Int>, columns: Map<PartyId, F64>) -> List<List<PartyId>> {
  ids = work.parties.map(party => party.id).sorted_by(id => columns[id])
  tiers = Map.of(ids, id => (id, if is_wired(work, id) { rows[id] } else { ids.size }))
  var lines = List<List<PartyId>>()
  for row in 0..=ids.size {
    members = ids.filter(id => tiers[id] == row)
    if members.is_empty() { continue }
    length = if row == 0 {
      most_in_a_row
    } else {
      members.size.ceil_div(members.size.ceil_div(most_in_a_row))
    }

    by_turn =
      members.sorted_by(id => (not work.is_owner(id), work.contracts.any(it => it.seller == id)))
    for line in by_turn.chunks(length) { lines.push(line.sorted_by(id => columns[id])) }
  }

  lines
}

// How far down each row is. There's room above a card for the labels of all the wires that come
// down to it, and below it for those to others in its row.
fn heights(work: Work, rows: Map<PartyId, Int>) -> List<F64> {
  count = (rows.values().max() else 0) + 1
  var from_above = List.filled(count, 1), level = List.filled(count, 0)
  for id, row in rows {
    others = work.contracts
      .filter(it => it.seller == id or it.buyer == id)
      .map(it => rows[if it.seller == id { it.buyer } else { it.seller }])
    from_above[row] = max(from_above[row], others.count(other => other < row))
    level[row] = max(level[row], others.count(other => other == row))
  }

  var tops: List<F64> = [0.0]
  for row in 1..count {
    more = F64(from_above[row] - 1) * room_for_a_label + F64(level[row - 1]) * room_to_hang
    tops.push(tops[row - 1] + row_height + more)
  }

  tops
}

// Leaves out each contract that would close a circle, or lead to an owner.
fn downward_links(work: Work) -> List<Link> {
  var links = List<Link>()
  for contract in work.contracts {
    below = graph.reachable(
      [contract.buyer],
      party => links.filter(it => it.seller == party).map(it => it.buyer),
    )
    if not work.is_owner(contract.buyer) and not below.has(contract.seller) {
      links.push(Link { seller: contract.seller, buyer: contract.buyer })
    }
  }

  links
}

// A party's row is the length of the longest chain above it, which can't have more links than there
// are parties.
fn rows_of(parties: [Party], links: [Link]) -> Map<PartyId, Int> {
  var rows = Map.of(parties, party => (party.id, 0))
  for _ in parties {
    for link in links {
      rows[link.buyer] = max(rows[link.buyer], rows[link.seller] + 1)
    }
  }

  rows
}

// A party with no buyers takes the next column, and any other is centered over its buyers.
fn hang(
  party: PartyId,
  parents: Map<PartyId, PartyId>,
  edit columns: Map<PartyId, F64>,
  edit next_column: F64,
) {
  first_column = copy next_column
  for child, parent in parents {
    if parent == party { hang(child, parents, edit columns, edit next_column) }
  }

  next_column = max(next_column, first_column + 1.0)
  columns[party] = (first_column + next_column - 1.0) / 2.0
}

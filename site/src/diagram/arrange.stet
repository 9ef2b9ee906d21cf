// Lays the parties out as a tree, with each buyer below its sellers.
import graph
import ../rules/contract { PartyId }
import ../rules/work { Party, Work }
import ./geometry { Point }

const column_width = 195.0
const row_height = 200.0

data Link { seller: PartyId, buyer: PartyId }

pub fn tidied(work: Work) -> List<Party> {
  links = downward_links(work)
  rows = rows_of(work.parties, links)

  // A buyer hangs under the lowest of its sellers.
  var parents = Map<PartyId, PartyId>()
  for link in links.sorted_by(it => rows[it.seller]) { parents[link.buyer] = link.seller }
  var columns = Map<PartyId, F64>(), next_column = 0.0
  for root in work.parties
      .filter(it => not parents.has(it.id))
      .sorted_by(it => it.id != work.first_owner()) {
    hang(root.id, parents, edit columns, edit next_column)
  }

  work.parties.map(party => {
    geometry.placed(party, Point {
      x: columns[party.id] * column_width,
      y: F64(rows[party.id]) * row_height,
    })
  })
}

// A new party goes under the diagram, beside any others there that haven't been wired up yet.
pub fn free_place(work: Work) -> Point {
  last = work.parties.max_by(it => (it.y, it.x)) else panic("a work has an owner")
  is_wired =
    last.id == work.first_owner() or work.contracts.any(it => it.buyer == last.id or it.seller == last.id)
  at = geometry.middle(last)
  if not is_wired { return Point { x: at.x + column_width, y: at.y } }
  Point { x: F64(work.party(work.first_owner())?.x else 0), y: at.y + row_height }
}

// Puts the parties side by side, centered some rows under a work's owner at the origin.
pub fn in_a_row(parties: [Party], row: Int) -> List<Party> {
  List.filled_by(parties.size, at => {
    column = F64(at) - F64(parties.size - 1) / 2.0
    geometry.placed(parties[at], Point { x: column * column_width, y: F64(row) * row_height })
  })
}

// Leaves out each contract that would close a circle, or lead back to the owner.
fn downward_links(work: Work) -> List<Link> {
  var links = List<Link>()
  for contract in work.contracts {
    below = graph.reachable(
      [contract.buyer],
      party => links.filter(it => it.seller == party).map(it => it.buyer),
    )
    if contract.buyer != work.first_owner() and not below.has(contract.seller) {
      links.push(Link { seller: contract.seller, buyer: contract.buyer })
    }
  }

  links
}

// A party's row is the length of the longest chain above it, which can't have more links than there
// are parties.
fn rows_of(parties: [Party], links: [Link]) -> Map<PartyId, Int> {
  var rows = Map.of(parties, party => (party.id, 0))
  for _ in parties {
    for link in links {
      rows[link.buyer] = max(rows[link.buyer], rows[link.seller] + 1)
    }
  }

  rows
}

// A party with no buyers takes the next column, and any other is centered over its buyers.
fn hang(
  party: PartyId,
  parents: Map<PartyId, PartyId>,
  edit columns: Map<PartyId, F64>,
  edit next_column: F64,
) {
  first_column = copy next_column
  for child, parent in parents {
    if parent == party { hang(child, parents, edit columns, edit next_column) }
  }

  next_column = max(next_column, first_column + 1.0)
  columns[party] = (first_column + next_column - 1.0) / 2.0
}

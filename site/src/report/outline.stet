// Puts each amendment under what it amends. The minutes' text and the screen both draw from this.
import ../rules/notes { ItemId }
import ./proposals { Proposal }

// A proposal, by its position among them all, and how many steps it's indented.
pub data Row { position: Size, steps: Size }

// An item's motions and amendments, in the order that they're listed.
pub fn outline(proposals: [Proposal], item: read ItemId?) -> List<Row> {
  claim every position, proposal in proposals {
    (proposal.question.item == item) == any row in result { row.position == position }
  }

  // The harm to rule out is an amendment that reads as one to another motion.
  claim every place in 0..result.size { is_under_what_it_amends(result, place, proposals) }

  var rows = List<Row>()
  for position, proposal in proposals {
    invariant every at in 0..rows.size { is_under_what_it_amends(rows, at, proposals) }

    if proposal.question.item != item { continue }
    parent = proposal.question.parent else {
      rows.push(Row { position, steps: 0 })
      continue
    }

    // It goes after all that already amends the same question, and before any later motion.
    above = rows.find_where(row => row.position == parent)
      else panic("what's amended was moved earlier, in the same item")
    steps = rows[above].steps + 1
    var place = above + 1
    while place < rows.size and rows[place].steps >= steps { place += 1 }

    spec before = rows
    rows.insert(place, Row { position, steps })
    prove every at in 0..rows.size { is_under_what_it_amends(rows, at, proposals) } by {
      if at != place { stays_under(before, rows, place, at, proposals) }
    }
  }

  rows
}

// A reader takes a row to amend the nearest one above it that's indented less, if there is one.
spec fn is_under_what_it_amends(rows: [Row], place: Int, proposals: [Proposal]) -> Bool {
  require 0 <= place < rows.size

  row = rows[place]
  if row.position >= proposals.size { return false }
  parent = proposals[row.position].question.parent else return row.steps == 0
  any above in 0..place {
    rows[above].position == parent and is_just_under(rows, above, place)
  }
}

spec fn is_just_under(rows: [Row], above: Int, place: Int) -> Bool {
  0 <= above < place < rows.size
    and rows[above].steps + 1 == rows[place].steps
    and every between in above + 1..place { rows[between].steps >= rows[place].steps }
}

// A row that's put before one that's indented less parts no other from what it amends.
proof fn stays_under(before: [Row], after: [Row], place: Int, at: Int, proposals: [Proposal]) {
  require 0 <= place <= before.size and after.size == before.size + 1
  require every index in 0..place { after[index] == before[index] }
  require every index in place + 1..after.size { after[index] == before[index - 1] }
  require place == before.size or before[place].steps < after[place].steps
  require every index in 0..before.size { is_under_what_it_amends(before, index, proposals) }
  require 0 <= at < after.size and at != place
  claim is_under_what_it_amends(after, at, proposals)
}

// A proposal, and all the rows that are indented under it.
pub data Branch { key position: Size, under: List<Row> }

// Cuts an outline at its least indented rows, for a view that nests where the text indents. What's
// under a branch is cut in the same way.
pub fn branches(rows: [Row]) -> List<Branch> {
  var found = List<Branch>()
  for row in rows {
    if row.steps > rows[0].steps {
      found[found.size - 1].under.push(row)
    } else {
      found.push(Branch { position: row.position, under: [] })
    }
  }

  found
}

// A change to a delivery that's already in the book.
import json { Json }
import ./delivery { Delivery }
import ./scorecard { Line }

pub data Placed { line: Int, delivery: Delivery }
pub data Removal { line: Int }

// There's no way to add to the end of the book, since that would show one scorer what the other
// makes of a delivery that they have yet to record.
pub type Change = replace(Placed) | insert_before(Placed) | remove(Removal)
pub Change is Json { tag = :member("type") }

// The id of the line that it's about.
pub fn Change.line(self) -> Int {
  match self {
    :replace(placed) | :insert_before(placed) => placed.line
    :remove(removal) => removal.line
  }
}

pub type Kind = replace | insert_before | remove

// Its type and its line. Two changes clash if they have the same.
pub fn Change.subject(self) -> (Kind, Int) {
  match self {
    :replace(placed) => (:replace, placed.line)
    :insert_before(placed) => (:insert_before, placed.line)
    :remove(removal) => (:remove, removal.line)
  }
}

pub fn Change.delivery(self) -> Delivery? {
  match self {
    :replace(placed) | :insert_before(placed) => placed.delivery
    :remove(_) => none
  }
}

// The lines after a change. No other line is touched, lost or moved out of order.
pub spec fn corrected(lines: [Line], change: Change, new_id: Int) -> [Line] {
  require Int.min_value() <= new_id <= Int.max_value()

  id = match change {
    :replace(Placed { line, .. })
      | :insert_before(Placed { line, .. })
      | :remove(Removal { line }) => line
  }

  at = lines.find_where(line => line.id == id) else return lines
  match change {
    :replace(Placed { delivery, .. }) => lines[..at] + [Line { id, delivery }] + lines[at + 1..]
    :insert_before(Placed { delivery, .. }) =>
      lines[..at] + [Line { id: new_id, delivery }] + lines[at..]
    :remove(_) => lines[..at] + lines[at + 1..]
  }
}

// Whether two changes have the same type and line, so that one would undo or double the other.
pub spec fn clash(one: Change, other: Change) -> Bool {
  match (one, other) {
    (:replace(a), :replace(b)) | (:insert_before(a), :insert_before(b)) => a.line == b.line
    (:remove(a), :remove(b)) => a.line == b.line
    else => false
  }
}

// `new_id` is for a line that this adds.
pub fn Change.apply_to(self, edit lines: List<Line>, new_id: Int) {
  claim (old lines).any(line => line.id == @line())
  claim lines == corrected(old lines, self, new_id)

  at = lines.find_where(line => line.id == @line()) else panic("the line is in the book")
  match self {
    :replace(placed) => lines[at].delivery = placed.delivery
    :insert_before(placed) => lines.insert(at, Line { id: new_id, delivery: placed.delivery })
    :remove(_) => _ = lines.remove(at)
  }
}

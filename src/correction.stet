// A change to a delivery that's already in the book.
import json { Json }
import ./delivery { Delivery }
import ./scorecard { Line }

pub data Placed { line: Int, delivery: Delivery }
pub data Removal { line: Int }

// There's no way to add to the end of the book, since that would show one scorer what the other
// makes of a delivery that they have yet to record.
pub type Change = replace(Placed) | insert_before(Placed) | remove(Removal)
pub Change is Json { tag = :member("type") }

// The id of the line that it's about.
pub fn Change.line(self) -> Int {
  match self {
    :replace(placed) | :insert_before(placed) => placed.line
    :remove(removal) => removal.line
  }
}

pub fn Change.delivery(self) -> Delivery? {
  match self {
    :replace(placed) | :insert_before(placed) => placed.delivery
    :remove(_) => none
  }
}

// `new_id` is for a line that this adds.
pub fn Change.apply_to(self, edit lines: List<Line>, new_id: Int) {
  // No other line is touched, lost or moved out of order.
  claim (old lines).find_where(line => line.id == @line()) is some(at) and match self {
    :replace(Placed { line, delivery }) =>
      lines == (old lines)[..at] + [Line { id: line, delivery }] + (old lines)[at + 1..]
    :insert_before(Placed { delivery, .. }) =>
      lines == (old lines)[..at] + [Line { id: new_id, delivery }] + (old lines)[at..]
    :remove(_) => lines == (old lines)[..at] + (old lines)[at + 1..]
  }

  at = lines.find_where(line => line.id == @line()) else panic("the line is in the book")
  match self {
    :replace(placed) => lines[at].delivery = placed.delivery
    :insert_before(placed) => lines.insert(at, Line { id: new_id, delivery: placed.delivery })
    :remove(_) => _ = lines.remove(at)
  }
}

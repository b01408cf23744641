// The store's rule that the book uses each sheet's entries once and in order, and moves on only
// when both scorers have an entry waiting. It works from the stored rows alone, and not from a
// Book, so it doesn't share the mistakes of the code that it checks.
part of state

type Sheet = first | second

// Whether the event with this number takes the sheets' next entries, if it takes any. A ruling may
// leave one of the two for later, but made without both it would show a delivery too early.
fn State.is_in_turn(self, id: Text, innings: Int, number: Int, event: Event) -> Bool {
  claim result == @takes_its_turn(id, innings, number, event)

  if event is not :agreed(_) | :ruled(_) { return true }
  found = @matches.get(id) else return false
  (first, second) = event.entries_used()
  next_first = @find_last_used(id, innings, :first, number) + 1
  next_second = @find_last_used(id, innings, :second, number) + 1
  (first is not none or second is not none)
    and (first else next_first) == next_first
    and (second else next_second) == next_second
    and @entries.has((id, innings, found.first_scorer.id, next_first))
    and @entries.has((id, innings, found.second_scorer.id, next_second))
}

// The last entry on a sheet that an event before this one used, or 0. That's nearly always in the
// event just before it, so a long run of agreements is checked in one pass.
fn State.find_last_used(self, id: Text, innings: Int, sheet: Sheet, number: Int) -> Int {
  claim result == @last_used(id, innings, sheet, number - 1)

  var earlier = number
  while earlier > 1 {
    // None of the events that it has passed used this sheet.
    invariant @last_used(id, innings, sheet, earlier - 1)
      == @last_used(id, innings, sheet, number - 1)

    earlier -= 1
    record = @history.get((id, innings, earlier)) else continue
    if sheet.entry_in(record.event) is some(used) { return used }
  }

  0
}

fn Sheet.entry_in(self, event: Event) -> Int? {
  (first, second) = event.entries_used()
  if self is :first { first } else { second }
}

// The last entry on a sheet that the first `count` events used, or 0.
spec fn State.last_used(self, id: Text, innings: Int, sheet: Sheet, count: Int) -> Int {
  if count < 1 or count > Int.max_value() { return 0 }
  if @history.row((id, innings, count)) is some(record)
      and sheet.entry_in(record.event) is some(used) {
    return used
  }

  @last_used(id, innings, sheet, count - 1)
}

// Whether a sheet has an entry after the last that the first `count` events used.
spec fn State.has_waiting(self, id: Text, innings: Int, sheet: Sheet, count: Int) -> Bool {
  found = @matches.row(id) else return false
  scorer = if sheet is :first { found.first_scorer.id } else { found.second_scorer.id }
  next = @last_used(id, innings, sheet, count) + 1
  Int.min_value() <= next <= Int.max_value()
    and @entries.row((id, innings, scorer, next)) is not none
}

// The rule itself, which `is_in_turn` checks and each function that adds events is proved to keep.
spec fn State.takes_its_turn(self, id: Text, innings: Int, number: Int, event: Event) -> Bool {
  if event is not :agreed(_) | :ruled(_) { return true }
  event is not :ruled(Ruling { first: none, second: none, .. })
    and @has_waiting(id, innings, :first, number - 1)
    and @has_waiting(id, innings, :second, number - 1)
    and (if Sheet.first.entry_in(event) is some(used) {
      used == @last_used(id, innings, :first, number - 1) + 1
    })
    and (if Sheet.second.entry_in(event) is some(used) {
      used == @last_used(id, innings, :second, number - 1) + 1
    })
}

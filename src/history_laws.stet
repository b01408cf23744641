// What a history means, said slowly and plainly of its list of events. Like those in laws.stet,
// only claims use these, and they call none of the code that they judge.
import ./correction { Change, clash, corrected }
import ./events { Agreement, Event, Ruling }
import ./fixture { Allowance, Fixture, Name, Players }
import ./laws { counted_in, ending_after, total_of }
import ./recount { Recount }
import ./scorecard { Line }
import ./terms { Revision, Terms }

// The lines of a book with this history. Only an agreement, a ruling that names a delivery, or an
// approval changes them.
pub spec fn lines_after(events: [Event]) -> [Line] {
  last = events.last() else return []
  earlier = events[..events.size - 1]
  lines = lines_after(earlier)
  id = min(events.size, Int.max_value())
  match last {
    :agreed(Agreement { delivery, .. }) | :ruled(Ruling { delivery: some(delivery), .. }) =>
      lines + [Line { id, delivery }]
    :approved(number) => match earlier.get(number - 1) {
      some(:proposed(proposal)) => corrected(lines, proposal.change, id)
      else => lines
    }
    :ruled(_)
      | :proposed(_)
      | :rejected(_)
      | :granted(_)
      | :recounted(_)
      | :revised(_)
      | :reordered(_) => lines
  }
}

// The recounts in this history, oldest first. No other event adds one, or takes one back.
pub spec fn recounts_in(events: [Event]) -> [Recount] {
  last = events.last() else return []
  earlier = recounts_in(events[..events.size - 1])
  if last is :recounted(count) { earlier + [count] } else { earlier }
}

// The same for its revisions.
pub spec fn revisions_in(events: [Event]) -> [Revision] {
  last = events.last() else return []
  earlier = revisions_in(events[..events.size - 1])
  if last is :revised(revision) { earlier + [revision] } else { earlier }
}

// Whether a correction of the same type and line as this change was approved after that event.
pub spec fn is_approved_since(events: [Event], number: Int, change: Change) -> Bool {
  last = events.last() else return false
  if events.size <= number { return false }
  earlier = events[..events.size - 1]
  is_approved_since(earlier, number, change)
    or (last is :approved(decided)
      and earlier.get(decided - 1) is some(:proposed(other))
      and clash(other.change, change))
}

// A bowler's allowance in a book with this history, where `usual` is what they started with.
pub spec fn allowance_after(events: [Event], bowler: Name, usual: Allowance?) -> Allowance? {
  last = events.last() else return usual
  if last is :granted(grant) and grant.bowler == bowler { return grant.overs }
  allowance_after(events[..events.size - 1], bowler, usual)
}

// The batting order in a book with this history, where `listed` is the one that was set up.
pub spec fn order_after(events: [Event], listed: Players) -> Players {
  last = events.last() else return listed
  if last is :reordered(order) { return order.players }
  order_after(events[..events.size - 1], listed)
}

// The first innings' total and the usual target, if that innings has this history.
pub spec fn total_after(events: [Event], of: Fixture) -> Int {
  team_size = of.bats_first.players.size
  total_of(counted_in(lines_after(events), recounts_in(events), team_size, first_terms(events, of)))
}

pub spec fn target_after(events: [Event], of: Fixture) -> Int? {
  (recounts, team_size) = (recounts_in(events), of.bats_first.players.size)
  terms = first_terms(events, of)
  counted = counted_in(lines_after(events), recounts, team_size, terms)
  if ending_after(counted, recounts, team_size, terms) is none { return none }
  total_of(counted) + 1
}

spec fn first_terms(events: [Event], of: Fixture) -> Terms {
  Terms { overs_limit: revisions_in(events).last()?.overs else of.overs_per_innings }
}

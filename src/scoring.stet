// The routes by which a scorer keeps their sheet.
import json { Json }
import server/http { Request, Response, SignedIn }
import server/verbs { Verbs }
import ./delivery { Delivery }
import ./fixture { Innings }
import ./state { database, Entry }

pub fn add_routes(edit router: http.Router<Text>) {
  router.write("PUT /matches/:id/innings/:innings/entries/:number", enter)
  router.read("GET /matches/:id/innings/:innings/entries", show_sheet)
}

data NewEntry is Json { delivery: Delivery? = none, missed: Bool = false }
  where (delivery is none) == missed, "needs either a delivery or missed: true"

data Entered is Json { number: Int }

fn enter(
  caller: SignedIn<Text>,
  request: Request,
  id: Str,
  innings: Innings,
  number: Int,
  new: NewEntry,
) -> Response {
  database.write(request, caller, (state, tx) => {
    viewer = state.viewer(tx.user_id, id)
    is_new = state.add_entry(viewer, innings, number, Entry { delivery: new.delivery, at: tx.now })
    http.json_of(if is_new { 201 } else { 200 }, Entered { number })
  })
}

pub data EntryView is Json { number: Int, delivery: Delivery?, missed: Bool, at: Moment }

pub fn entry_view(number: Int, entry: Entry) -> EntryView {
  EntryView { number, delivery: entry.delivery, missed: entry.delivery is none, at: entry.at }
}

pub fn entry_views(first_number: Int, entries: [Entry]) -> List<EntryView> {
  List.filled_by(entries.size, index => entry_view(first_number + index, entries[index]))
}

data SheetView is Json { entries: List<EntryView> }

fn show_sheet(caller: SignedIn<Text>, request: Request, id: Str, innings: Innings) -> SheetView {
  database.read(request, state => {
    viewer = state.viewer(caller.id, id)
    viewer.permit(:score)
    SheetView { entries: entry_views(1, state.own_sheet(viewer, innings)) }
  })
}

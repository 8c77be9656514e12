// The routes for each group's reading schedule.
import error
import json { Json }
import time { Date }
import server/http { Request, Response, SignedIn, Staff }
import server/verbs { Verbs }
import ./access
import ./corrections { Corrections }
import ./library { Library }
import ./paging { PageSize }
import ./state { database, Reading }
import ./week

pub fn add_routes(edit router: http.Router<Text>) {
  router.read("GET /groups/:id/schedule", list)
  router.write("PUT /groups/:id/schedule/:date", set_reading)
  router.write("DELETE /groups/:id/schedule/:date", clear_reading)
}

pub fn week_of(date: Date) -> Date {
  week.sunday_of(date) else fail error.bad_request("That date is too early.")
}

data ReadingView is Json { week: Date, passages: List<Text> }
data Schedule is Json { weeks: List<ReadingView>, next: Text? }

fn view(tables: Library, sunday: Date, reading: Reading) -> ReadingView {
  ReadingView { week: sunday, passages: reading.passages.map(passage => tables.reference(passage)) }
}

data Wanted is http.Query { from: Text = "", limit: PageSize = 100 }

fn list(caller: SignedIn<Text>, request: Request, id: Str, wanted: Wanted) -> Schedule {
  database.read(request, state => {
    _ = access.group(state, access.viewer_for(caller), id)
    page = state.readings.all()
      .under(id)
      .page(wanted.from, wanted.limit, ((_, sunday), reading) => {
        view(state.library, sunday, reading)
      })

    Schedule { weeks: page.items, next: page.next }
  })
}

pub type PassageList = Text where it.char_count() <= 1_000
data NewReading is Json { reading: PassageList }

fn set_reading(
  rabbi: Staff<Text>,
  request: Request,
  id: Str,
  date: Date,
  new: NewReading,
) -> Response {
  sunday = week_of(date)
  database.write(request, rabbi, (state, tx) => {
    _ = access.group(state, access.writer_for(tx), id)
    var corrections = Corrections()
    reading = Reading { passages: corrections.passages_in(state.library, "reading", new.reading) }
    if corrections.refusal() is some(refusal) { return refusal }

    state.readings.put((id, sunday), reading)
    http.json_of(200, view(state.library, sunday, reading))
  })
}

fn clear_reading(rabbi: Staff<Text>, request: Request, id: Str, date: Date) -> Response {
  sunday = week_of(date)
  database.write(request, rabbi, (state, _) => {
    if not state.readings.has((id, sunday)) { fail error.not_found() }
    state.readings.remove((id, sunday))
    http.empty(204)
  })
}

// The routes by which the rabbi supplies books.
import json { Json }
import server/http { Request, Response, Staff }
import server/verbs { Verbs }
import ./library { Abbreviations, Work, WorkId, WorkName }
import ./state { database }
import ./verses { Chapters }

pub fn add_routes(edit router: http.Router<Text>) { router.write("PUT /books/:id", put_book) }

data Book is Json { name: WorkName, abbreviations: Abbreviations = [], chapters: Chapters }

fn put_book(rabbi: Staff<Text>, request: Request, id: WorkId, book: Book) -> Response {
  database.write(request, rabbi, (state, _) => {
    status: u16 = if state.library.works.has(id) { 200 } else { 201 }
    Book { name, abbreviations, chapters } = book
    state.library.works.put(id, Work { name, abbreviations, chapters })
    http.json_of(status, book)
  })
}

// The routes by which the rabbi supplies books.
import error
import json { Json }
import server/http { Request, Response, SignedIn, Staff }
import server/verbs { Verbs }
import ./library { Abbreviations, Library, Work, WorkId, WorkName }
import ./names { Name }
import ./state { database }
import ./verses { Chapters }

pub fn add_routes(edit router: http.Router<Text>) {
  router.read("GET /books", list_books)
  router.write("PUT /books/:id", put_book)
}

data BookView is Json { id: Text, name: Text, abbreviations: Abbreviations, chapters: Chapters }
data Books is Json { books: List<BookView> }

fn book_view(id: Str, work: Work) -> BookView {
  BookView { id, name: work.name, abbreviations: work.abbreviations, chapters: work.chapters }
}

fn list_books(_: SignedIn<Text>, request: Request) -> Books {
  database.read(request, state => {
    Books { books: state.library.works.all().map(row => book_view(row.key(), row.value())) }
  })
}

data NewBook is Json { name: WorkName, abbreviations: Abbreviations = [], chapters: Chapters }

fn put_book(rabbi: Staff<Text>, request: Request, id: WorkId, new: NewBook) -> Response {
  work = Work { name: new.name, abbreviations: new.abbreviations, chapters: new.chapters }
  database.write(request, rabbi, (state, _) => {
    status: u16 = if state.library.works.has(id) { 200 } else { 201 }
    put_work(edit state.library, id, work)
    http.json_of(status, book_view(id, work))
  })
}

fn put_work(edit tables: Library, id: Str, work: Work) {
  error.check(
    ([work.name] + work.abbreviations).all(spelling => Name.read(spelling) is not none),
    "A name is up to 8 words and numbers. A word may be followed by a period, a comma or a hyphen.",
    code: "bad_name",
  )
  if tables.works.has_conflict(id, work) {
    fail error.conflict("Another work has one of those names.", code: "name_taken")
  }

  tables.works.put(id, work)
}

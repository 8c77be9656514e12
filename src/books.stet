// The routes by which the rabbi supplies books and commentaries.
import error
import json { Json }
import server/http { Request, Response, SignedIn, Staff }
import server/verbs { Verbs }
import ./library { Abbreviations, Work, WorkId, WorkName }
import ./names { Name }
import ./state { database }
import ./verses { Chapters }

pub fn add_routes(edit router: http.Router<Text>) {
  router.read("GET /books", list_books)
  router.read("GET /commentaries", list_commentaries)
  router.write("PUT /books/:id", put_book)
  router.write("PUT /commentaries/:id", put_commentary)
}

data WorkView is Json { id: Text, name: Text, abbreviations: Abbreviations, chapters: Chapters? }
data Books is Json { books: List<WorkView> }
data Commentaries is Json { commentaries: List<WorkView> }

fn view(id: Str, work: Work) -> WorkView {
  WorkView { id, name: work.name, abbreviations: work.abbreviations, chapters: work.chapters }
}

fn list_books(_: SignedIn<Text>, request: Request) -> Books {
  Books { books: list(request, commentaries: false) }
}

fn list_commentaries(_: SignedIn<Text>, request: Request) -> Commentaries {
  Commentaries { commentaries: list(request, commentaries: true) }
}

fn list(request: Request, commentaries: Bool) -> List<WorkView> {
  database.read(request, state => {
    works = state.library.works.all().to_list()
    works
      .filter(((_, work)) => work.is_commentary == commentaries)
      .map(((id, work)) => view(id, work))
  })
}

data NewBook is Json { name: WorkName, abbreviations: Abbreviations = [], chapters: Chapters }

data NewCommentary is Json {
  name: WorkName,
  abbreviations: Abbreviations = [],
  chapters: Chapters?,
}

fn put_book(rabbi: Staff<Text>, request: Request, id: WorkId, new: NewBook) -> Response {
  NewBook { name, abbreviations, chapters } = new
  put(rabbi, request, id, Work { name, abbreviations, chapters })
}

fn put_commentary(
  rabbi: Staff<Text>,
  request: Request,
  id: WorkId,
  new: NewCommentary,
) -> Response {
  NewCommentary { name, abbreviations, chapters } = new
  put(rabbi, request, id, Work { name, abbreviations, chapters, is_commentary: true })
}

fn put(rabbi: Staff<Text>, request: Request, id: Str, work: Work) -> Response {
  error.check(
    ([work.name] + work.abbreviations).all(spelling => Name.read(spelling) is not none),
    "A name is up to 8 words and numbers. A word may be followed by a period, a comma or a hyphen.",
    code: "bad_name",
  )

  database.write(request, rabbi, (state, _) => {
    earlier = state.library.works.get(id)
    if earlier is some(found) and not found.is_same_kind(work) {
      fail error.conflict("That id belongs to another kind of work.", code: "wrong_kind")
    }

    if state.library.works.has_conflict(id, work) {
      fail error.conflict("Another work has one of those names.", code: "name_taken")
    }

    state.library.works.put(id, work)
    http.json_of(if earlier is none { 201 } else { 200 }, view(id, work))
  })
}

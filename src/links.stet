// The routes by which the rabbi links a commentary's sections to verses.
import error
import json { Json }
import server/http { Request, Response, SignedIn, Staff }
import server/verbs { Verbs }
import ./corrections { Corrections }
import ./library { Library, Link }
import ./paging { PageSize }
import ./schedule { PassageList }
import ./state { database }

pub fn add_routes(edit router: http.Router<Text>) {
  router.read("GET /commentaries/:id/links", list)
  router.with(http.Options { max_body: 2_000_000, cpu: 2s }, group => {
    group.write("PUT /commentaries/:id/links", replace_all)
  })
}

const max_links = 10_000

data WrittenLink is Json { from: PassageList, to: PassageList }
data LinkView is Json { from: Text, to: Text }
data Links is Json { links: List<LinkView>, next: Text? }
data Wanted is http.Query { from: Text = "", limit: PageSize = 100 }

fn check_is_commentary(tables: Library, id: Str) {
  if tables.works.get(id)?.is_commentary != true { fail error.not_found() }
}

fn list(_: SignedIn<Text>, request: Request, id: Str, wanted: Wanted) -> Links {
  database.read(request, state => {
    tables = state.library
    check_is_commentary(tables, id)
    page = tables.links.all().under(id).page(wanted.from, wanted.limit, (_, link) => {
      LinkView { from: tables.reference(link.from), to: tables.reference(link.to) }
    })

    Links { links: page.items, next: page.next }
  })
}

data NewLinks is Json { links: List<WrittenLink> }

fn replace_all(rabbi: Staff<Text>, request: Request, id: Str, new: NewLinks) -> Response {
  // This is too slow to hold up other writers for. It can't go stale in a way that matters, since a
  // work is never removed, and any passage may outlive a correction to its chapters.
  (links, corrections) = database.read(request, state => read_links(state.library, id, new.links))
  if corrections.refusal() is some(refusal) { return refusal }

  database.write(request, rabbi, (state, _) => {
    _ = state.library.links.remove_range(:under(id))
    for number, link in links { state.library.links.put((id, number), link) }
    http.empty(204)
  })
}

// Each side may be a list, and then every section is linked to every passage.
fn read_links(tables: Library, id: Str, written: [WrittenLink]) -> (List<Link>, Corrections) {
  check_is_commentary(tables, id)
  var links = List<Link>(), corrections = Corrections()
  check_count(written.size)
  for at, entry in written {
    sections = corrections.passages_in(tables, "links[{at}].from", entry.from, commentary: id)
    passages = corrections.passages_in(tables, "links[{at}].to", entry.to)
    check_count(links.size + sections.size * passages.size)
    for from in sections {
      for to in passages { links.push(Link { from, to }) }
    }
  }

  (links, corrections)
}

fn check_count(count: Int) {
  error.check(count <= max_links, "A commentary has at most 10,000 links.", code: "too_many_links")
}

// How much of a cited passage falls within a reading.
import ./library { Library, Link, Passage, Volume }
import ./verse_set { VerseSet }
import ./verses { Chapters, has_verse, position, Range, Verse, verses_of }

// Whether one of the passages has this verse, or this section of a commentary.
spec fn any_cites(passages: [Passage], volume: Volume, verse: Verse) -> Bool {
  any passage in passages { passage.volume() == volume and passage.range.has(verse) }
}

// Whether the rabbi gave this link, and it's to some verse of the reading.
spec fn leads_to(tables: Library, link: Link, reading: [Passage]) -> Bool {
  tables.has_link(link)
    and tables.table_of(link.to.work) is some(chapters)
    and any verse in verses_of(chapters) {
      link.to.range.has(verse) and any_cites(reading, Volume { work: link.to.work }, verse)
    }
}

// A verse is on a reading if the reading has it, and so is any commentator's note on that verse. A
// commentary's section is on it if it's linked to one of the reading's verses.
spec fn is_on(tables: Library, reading: [Passage], volume: Volume, verse: Verse) -> Bool {
  any_cites(reading, Volume { work: volume.work }, verse) or any link: Link {
    leads_to(tables, link, reading) and link.from.volume() == volume and link.from.range.has(verse)
  }
}

// `mostly` means that at least half of the passage's verses are in the reading.
pub type Overlap = apart | partly | mostly

// What README.md says of a passage and a reading, worked out by going through the table's verses.
pub spec fn overlap_of(tables: Library, reading: [Passage], passage: Passage) -> Overlap {
  chapters = tables.table_of(passage.work) else return :apart
  shared = verses_of(chapters).count(verse => {
    passage.range.has(verse) and is_on(tables, reading, passage.volume(), verse)
  })

  if shared == 0 { return :apart }
  if 2 * shared >= passage.range.verse_count(chapters) { :mostly } else { :partly }
}

// A reading's verses, and the sections of commentaries that explain any of them. It's worked out
// afresh for each page, so older notes follow the links that the rabbi adds later. `books` has just
// the reading's own verses, and `parts` has those and the sections.
pub type Cover { books: Map<Volume, Part>, parts: Map<Volume, Part> }
  claim every volume, _ in @books { @parts.has(volume) }

type Part { chapters: Chapters, verses: VerseSet }

spec fn Part.has(self, verse: Verse) -> Bool {
  has_verse(@chapters, verse.chapter, verse.number)
    and @verses.has(position(@chapters, verse.chapter, verse.number))
}

fn Part.of(chapters: Chapters, passages: [Passage]) -> Part {
  claim result.chapters == chapters
  claim every verse in verses_of(chapters) {
    result.has(verse) == any passage in passages { passage.range.has(verse) }
  }

  Part { chapters, verses: VerseSet.of(passages.map(passage => passage.range.span(chapters))) }
}

fn Part.count_in(self, range: Range) -> Int {
  claim result == verses_of(@chapters).count(verse => range.has(verse) and @has(verse))

  span = range.span(@chapters)
  proof verses.count_by_position(
    verses_of(@chapters),
    verse => range.has(verse) and @has(verse),
    at => @verses.has(at) and span.has(at),
  )
  @verses.count_in(span)
}

fn parts_of(tables: Library, passages: [Passage]) -> Map<Volume, Part> {
  claim every volume: Volume {
    result.has(volume) == any passage in passages { passage.volume() == volume }
  }

  claim every volume, part in result {
    tables.table_of(volume.work) == some(part.chapters)
      and every verse in verses_of(part.chapters) {
        part.has(verse) == any_cites(passages, volume, verse)
      }
  }

  var parts = Map<Volume, Part>()
  for volume, inside in passages.group_by(passage => passage.volume()) {
    parts[volume] = Part.of(tables.chapters(volume.work), inside)
  }

  parts
}

// Whether this is the cover of that reading.
pub spec fn Cover.is_of(self, tables: Library, reading: [Passage]) -> Bool {
  every volume: Volume {
    if @part_in(volume) is some(part) {
      tables.table_of(volume.work) == some(part.chapters)
        and every verse in verses_of(part.chapters) {
          part.has(verse) == is_on(tables, reading, volume, verse)
        }
    } else {
      tables.table_of(volume.work) is not some(chapters)
        or every verse in verses_of(chapters) { not is_on(tables, reading, volume, verse) }
    }
  }
}

pub fn Cover.of(tables: Library, reading: [Passage]) -> Cover {
  require reading.all(passage => passage.commentator is none)
  claim result.is_of(tables, reading)

  books = parts_of(tables, reading)
  links = links_to(tables, books)
  prove every link: Link { links.has(link) == leads_to(tables, link, reading) }

  passages = with_commentaries(reading, links)
  prove every volume: Volume, verse: Verse {
    is_on(tables, reading, volume, verse)
      == (any_cites(reading, Volume { work: volume.work }, verse)
        or any_links_from(links, volume, verse))
  }

  prove every volume: Volume, verse: Verse {
    is_on(tables, reading, volume, verse)
      == if any passage in passages { passage.volume() == volume } {
        any_cites(passages, volume, verse)
      } else {
        any_cites(reading, Volume { work: volume.work }, verse)
      }
  }

  parts = parts_of(tables, passages)
  Cover { parts, books }
}

spec fn Part.meets(self, range: Range) -> Bool {
  any verse in verses_of(@chapters) { range.has(verse) and @has(verse) }
}

// Returns the links to any of these verses.
fn links_to(tables: Library, books: Map<Volume, Part>) -> List<Link> {
  claim every link: Link {
    result.has(link)
      == (tables.has_link(link)
        and any book, part in books { book.work == link.to.work and part.meets(link.to.range) })
  }

  var links = List<Link>()
  for book, part in books {
    invariant every link: Link {
      links.has(link)
        == (tables.has_link(link) and any done, its in books {
          not _rest.has(done) and done.work == link.to.work and its.meets(link.to.range)
        })
    }

    links.append(part.linked_from(tables.links_into(book.work)))
  }

  links
}

fn Part.linked_from(self, links: [Link]) -> List<Link> {
  claim every link: Link {
    result.has(link) == (links.has(link) and @meets(link.to.range))
  }

  links.filter(link => @count_in(link.to.range) > 0)
}

// Returns the reading, along with what the commentaries say of it.
fn with_commentaries(reading: [Passage], links: [Link]) -> List<Passage> {
  claim every volume: Volume, verse: Verse {
    any_cites(result, volume, verse)
      == (any_cites(reading, volume, verse)
        or any_links_from(links, volume, verse)
        or (has_commentator(links, volume)
          and any own in reading { own.work == volume.work and own.range.has(verse) }))
  }

  claim every passage in result {
    passage.commentator is none or has_commentator(links, passage.volume()) or reading.has(passage)
  }

  claim every link in links { result.has(link.from) }
  claim every passage in reading { result.has(passage) }

  sections = links.map(link => link.from)

  // A commentator's notes on the reading's own verses need no link.
  commentators = Set.of(sections.filter_map(section => section.commentator)).keys()
  prove every commentator: Text {
    commentators.has(commentator) == any link in links { link.from.commentator == commentator }
  }

  comments =
    commentators.flat_map(commentator => reading.map(passage => Passage { ..passage, commentator }))
  prove every comment in comments {
    comment.commentator is some(id)
      and commentators.has(id)
      and any own in reading { own.work == comment.work and own.range == comment.range }
  }

  prove every commentator in commentators {
    every own in reading { comments.has(Passage { ..own, commentator }) }
  }

  reading + sections + comments
}

spec fn any_links_from(links: [Link], volume: Volume, verse: Verse) -> Bool {
  any link in links { link.from.volume() == volume and link.from.range.has(verse) }
}

spec fn has_commentator(links: [Link], volume: Volume) -> Bool {
  volume.commentator is not none
    and any link in links { link.from.commentator == volume.commentator }
}

// A commentator who has no part of their own in a book is on just the reading's verses.
fn Cover.part_in(self, volume: Volume) -> read Part? {
  @parts.get(volume) else @books.get(Volume { work: volume.work })
}

// A passage in any other work is apart from the reading.
pub fn Cover.works(self) -> List<Text> {
  claim every tables: Library, reading: List<Passage>, passage: Passage {
    if @is_of(tables, reading) and not result.has(passage.work) {
      overlap_of(tables, reading, passage) is :apart
    }
  }

  works = @parts.keys().map(volume => volume.work)
  prove every volume: Volume { works.has(volume.work) or @part_in(volume) is none }

  works
}

pub fn Cover.overlap(self, passage: Passage) -> Overlap {
  part = @part_in(passage.volume()) else return :apart
  shared = part.count_in(passage.range)
  if shared == 0 { return :apart }
  if 2 * shared >= passage.range.span(part.chapters).size() { :mostly } else { :partly }
}

pub proof fn overlap_follows_the_tables(
  cover: Cover,
  tables: Library,
  reading: [Passage],
  passage: Passage,
) {
  require cover.is_of(tables, reading)
  claim cover.overlap(passage) == overlap_of(tables, reading, passage)

  if tables.table_of(passage.work) is some(chapters) {
    verses.span_counts_verses(passage.range, chapters)
  }
}

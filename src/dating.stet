// Says when each verse or section of a note's subject last came into it.
//
// That's worked out from the note's former subjects by today's tables, so the rabbi's corrections
// apply to it as they do to any citation. The top of src/interests.stet says how it leads to a
// notice.
import ./library { Library, Passage, Volume }
import ./note { History }
import ./verse_set { VerseSet }
import ./verses { Chapters, Span }

// The tables, in a form that's quick to use on many subjects. Links are by the volume that they're
// from, and then by the one that they're to.
pub type Dater { chapters: Map<Text, Chapters>, links: Map<Volume, Map<Volume, Links>> }

data SpanLink { from: Span, to: Span }

// They're in order of where they're from, and none is from more than `widest` sections.
data Links { all: List<SpanLink> = [], widest: Size = 0 }

// Some verses or sections, which came into a subject at the same time and have stayed there.
pub data Dated { since: Moment, volume: Volume, verses: VerseSet }

pub fn Dater.of(tables: Library) -> Dater {
  var dater = Dater { chapters: Map(), links: Map() }
  for row in tables.works.all() {
    if row.value().chapters is some(chapters) { dater.chapters[row.key()] = chapters }
  }

  for row in tables.links.all() {
    link = row.value()
    spans = SpanLink { from: dater.span(link.from), to: dater.span(link.to) }
    edit by_book = dater.links.get_or_insert(link.from.volume(), Map())
    edit links = by_book.get_or_insert(link.to.volume(), Links {})
    links.all.push(spans)
    links.widest = max(links.widest, spans.from.size())
  }

  for _, edit by_book in dater.links {
    for _, edit links in by_book { links.all.sort_by_int(link => link.from.start) }
  }

  dater
}

fn Dater.span(self, passage: Passage) -> Span {
  passage.range.span(@chapters.get(passage.work) else panic("a passage's work has chapters"))
}

// Each verse or section of the present subject is in just one of these.
pub fn Dater.dates_in(self, history: History) -> List<Dated> {
  var kept = @verses_in(history.subject), dates = List<Dated>()
  for former in reverse history.former {
    if kept.is_empty() { break }
    had = @verses_in(former.subject)
    for volume, edit verses in kept {
      gained = verses.without(had.get(volume) else VerseSet.of([]))
      if gained.is_empty() { continue }
      verses = verses.without(gained)
      dates.push(Dated { since: former.until, volume, verses: gained })
    }

    kept.retain((_, verses) => not verses.is_empty())
  }

  dates + kept.map((volume, verses) => Dated { since: history.posted, volume, verses })
}

// All that a subject cites, and the verses that those explain.
fn Dater.verses_in(self, subject: [Passage]) -> Map<Volume, VerseSet> {
  var found = Map<Volume, List<Span>>()
  for volume, passages in subject.group_by(passage => passage.volume()) {
    spans = passages.map(passage => @span(passage))
    found.get_or_insert(volume, []).extend(spans)
    if volume.commentator is not none {
      found.get_or_insert(Volume { work: volume.work }, []).extend(spans)
    }

    cited = VerseSet.of(spans)
    for book, links in @links.get(volume) else continue {
      found.get_or_insert(book, []).append(links.followed_from(cited))
    }
  }

  Map.of_pairs(found.map((volume, spans) => (volume, VerseSet.of(spans))))
}

fn Links.followed_from(self, sections: VerseSet) -> List<Span> {
  (first, last) = (sections.spans.first() else return [], sections.spans.last() else return [])
  start = @all.partition_point(link => link.from.start + @widest <= first.start)
  end = @all.partition_point(link => link.from.start < last.end)
  @all[start..end].filter(link => sections.count_in(link.from) > 0).map(link => link.to)
}

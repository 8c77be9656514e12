// Draws passages, writes each in one of the ways that README.md allows, and checks that it's read
// as the verses that were meant. What was meant is worked out here, and not by the code under test.
import random { Rng }
import ./citations { scan }
import ./drawing { meaning, pick, pick_in_any_case }
import ./library { Library, Passage, Volume }
import ./samples
import ./verses { Place }

data Work { names: List<Text>, volume: Volume, lengths: List<Int> }

const works: List<Work> = [
  Work { names: ["Exodus", "Ex."], volume: Volume { work: "exodus" }, lengths: [22, 25, 22] },
  Work {
    names: ["2 Samuel", "II Sam"],
    volume: Volume { work: "2-samuel" },
    lengths: [27, 32, 39],
  },
  Work { names: ["Obadiah", "Obad."], volume: Volume { work: "obadiah" }, lengths: [21] },
  Work { names: ["Gen. Rab."], volume: Volume { work: "rabbah" }, lengths: [15, 5] },
  Work {
    names: ["Rashi on Obadiah", "Rashi, Obad"],
    volume: Volume { work: "obadiah", commentator: "rashi" },
    lengths: [21],
  },
]

// Returns the positions of the first and last verses that the place names, if the work has it.
fn Work.positions(self, place: Place) -> (Int, Int)? {
  length = try @lengths.get(place.chapter - 1)
  before = @lengths[..place.chapter - 1].sum()
  verse = place.verse else return (before, before + length - 1)
  if 1 <= verse <= length { (before + verse - 1, before + verse - 1) } else { none }
}

// Returns the positions of the range's first and last verses, or none if it's impossible.
fn Work.meant(self, near: Place, far: Place) -> (Int, Int)? {
  (first, last) = ((try @positions(near)).0, (try @positions(far)).1)
  if first <= last { (first, last) } else { none }
}

type Author { rng: Rng, work: Work }

fn Author.chapter_word(edit self) -> Text {
  pick_in_any_case(edit @rng, ["chapter ", "chapters ", "chap ", "chap. ", "ch ", "ch. ", "ch."])
}

fn Author.verse_word(edit self) -> Text {
  pick_in_any_case(edit @rng, ["verse ", "verses ", "v ", "v. ", "v.", "vv ", "vv. "])
}

// About one in four is just outside the work.
fn Author.place(edit self) -> Place {
  count = @work.lengths.size
  chapter = if @rng.chance(0.9) { @rng.between(1, count) } else { @rng.below(2) * (count + 1) }
  length = @work.lengths.get(chapter - 1) else 1
  verses: [Int?; 5] = [none, 1, length, @rng.between(1, length), @rng.below(2) * (length + 1)]
  Place { chapter, verse: verses[@rng.below(verses.size)] }
}

fn Author.numbers(edit self, place: Place) -> Text {
  verse = place.verse else return "{place.chapter}"
  divider = if @rng.chance(0.3) { ":" } else { pick(edit @rng, [" ", ", ", ","]) + @verse_word() }
  "{place.chapter}{divider}{verse}"
}

fn Author.near_end(edit self, near: Place) -> Text {
  has_one_chapter = @work.lengths.size == 1
  if has_one_chapter and near.chapter == 1 and near.verse is some(verse) and @rng.chance(0.5) {
    return if @rng.chance(0.3) {
      " {verse}"
    } else {
      "{pick(edit @rng, [" ", ", "])}{@verse_word()}{verse}"
    }
  }

  says_chapter = (has_one_chapter and near.verse is none) or @rng.chance(0.5)
  " " + (if says_chapter { @chapter_word() } else { "" }) + @numbers(near)
}

fn Author.far_end(edit self, near: Place, far: Place) -> Text {
  if near.verse is none {
    return (if @rng.chance(0.5) { @chapter_word() } else { "" }) + @numbers(far)
  }

  if far.verse is some(verse) {
    if @rng.chance(0.3) { return "{far.chapter}:{verse}" }
    if far.chapter == near.chapter and @rng.chance(0.7) {
      return (if @rng.chance(0.5) { @verse_word() } else { "" }) + "{verse}"
    }
  }

  @chapter_word() + @numbers(far)
}

fn Author.citation(edit self, near: Place, far: Place) -> Text {
  name = @work.names[@rng.below(@work.names.size)]
  start = name + @near_end(near)
  if far == near { return start }
  if @rng.chance(0.3) {
    return start + pick(edit @rng, ["-", "–", " - ", " to ", " through "]) + name + @near_end(far)
  }

  end = @far_end(near, far)
  if end.has(':') and @rng.chance(0.3) { return start + pick(edit @rng, [" — ", " -- "]) + end }
  start + pick(edit @rng, ["-", "–", " - ", "—", "--", " to ", " through "]) + end
}

fn positions(tables: Library, passage: Passage) -> (Volume, Int, Int) {
  span = tables.span(passage)
  (passage.volume(), span.start, span.end - 1)
}

test "however a passage is written, it's read as its own verses, or returned if it's impossible" (
  seed: u64,
) {
  tables = samples.tanakh()
  for at, work in works {
    var author = Author { rng: random.stream(seed, at), work }
    for _ in 0..10 {
      near = author.place()
      far = if author.rng.chance(0.3) { near } else { author.place() }
      written = author.citation(near, far)
      after = pick(edit author.rng, [".", " says so", ", verses that I love", ". Verse 2 is next"])
      found = scan(tables, "Read from {written}{after}")
      (first, last) = work.meant(near, far) else {
        expect found.problems.map(it => it.written) == [written] and found.citations.is_empty()
        continue
      }

      meant = (work.volume, first, last)
      expect found.citations.map(it => (it.written, positions(tables, it.passage)))
        == [(written, meant)]
      expect found.problems.is_empty()

      // The rabbi may send it, or the reference that's shown for it, as a reading or a link.
      passage = found.citations[0].passage
      for text in [written, tables.reference(passage)] {
        again = citations.scan_list(tables, text, tables.commentary_of(passage))
        expect again.citations.map(it => (text, positions(tables, it.passage))) == [(text, meant)]
        expect again.problems.is_empty()
      }
    }
  }
}

type Small = Int where 1 <= it <= 7

// Each is a mark or a word, and then a number or two.
type Rest = List<(u8, Small?, Small)> where it.size <= 3

test "writing each of a citation's colons as \"verse\" doesn't change it" (
  chapter: Small,
  verse: Small,
  rest: Rest,
) {
  var text = "Genesis {chapter}:{verse}"
  for (joint, major, minor) in rest {
    text.add(["-", " to ", ", ", " and ", "; "][joint % 5])
    text.add(if major is some(number) { "{number}:{minor}" } else { "{minor}" })
  }

  tables = samples.tanakh()
  for colon in [" verse ", ", verse ", " v. ", "v"] {
    in_words = text.replace(":", colon)
    expect (in_words, meaning(scan(tables, in_words))) == (in_words, meaning(scan(tables, text)))
  }
}

test "a period after any of a citation's short words doesn't change it, or what follows it" {
  tables = samples.tanakh()
  short = each("Gen# 1:26", "Gen 1:26ff#", "Gen 1:26 ff#", "Gen ch# 1", "Gen 1 vv# 2ff#", "Obad# 3")
  joint = each(", ", "; ", " and ", ", and ", " & ")
  text = each("", "cf# ") + short + joint + each("2:4", "2:99", "3", "Ex# 1:1")
  expect (text, meaning(scan(tables, text.replace("#", "."))))
    == (text, meaning(scan(tables, text.replace("#", ""))))
}

// The second doesn't begin with a chapter and verse, since "Amos. 1:1" is taken for a citation.
test "a sentence is read the same after one that ends in a work's full name" {
  tables = samples.tanakh()
  name = each("Genesis", "Obadiah", "2 Samuel", "Genesis Rabbah", "Rashi", "*Genesis*")
  opening = each(
    "Chapter 2",
    "Ch. 99",
    "Chapters 1-2",
    "Chapter 1, verse 2",
    "Chapter 1:2",
    "Verse 2",
    "V. 99",
    "2",
    "On Gen 1:1",
    "Ex 1:1",
  )
  second = each("", "(", "*") + opening + " is next."
  text = "We finished {name}. {second}"
  expect (text, meaning(scan(tables, text))) == (text, meaning(scan(tables, second)))
}

// Nothing could take "II" for a chapter or a verse, so it shows how the text should be read.
test "after any citation, a name that begins with 2 is read as one that begins with II" {
  tables = samples.tanakh()
  before = each(
    "Genesis 1",
    "Genesis chapter 1",
    "Gen 1:1",
    "Gen 1-3",
    "Gen 1:1-5",
    "Gen 1, 3",
    "Gen 1:1; 3",
    "Gen 1, verse 1",
    "Gen 1:1 to chapter 2",
    "Gen 1:1 to verse 3",
    "Obadiah, v. 1",
    "Rashi on Gen 1",
    "from 2 Samuel 1",
    "Genisis 1",
  )
  for joint in [": ", ":\n", " to ", " to\n", " Through ", ", ", "; ", " and "] {
    for rest in ["Samuel", "Samuel 3", "Sam. 3:1-4", "Samuel 99", "Samuel, chapter 2"] {
      text = "{before}{joint}2 {rest}"
      expect (text, meaning(scan(tables, text)))
        == (text, meaning(scan(tables, "{before}{joint}II {rest}")))
    }
  }
}

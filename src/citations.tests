import unicode
import ./library { Work, WorkName }
import ./samples

// The citations in the text, and then its problems.
fn read(text: Str) -> Text {
  found = scan(samples.tanakh(), text)
  cited = found.citations.map(it => {
    Passage { work, range, commentator } = it.passage
    if commentator is some(id) { "{id}/{work} {range.text()}" } else { "{work} {range.text()}" }
  })

  (cited + found.problems.map(it => "{it.code.name}: {it.written}")).join(" | ")
}

test "a citation is found in prose, however its book is written" {
  written = each(
    "Genesis 1:26",
    "Gen. 1:26",
    "gen 1.26",
    "Gn1:26",
    "Genesis, 1:26",
    "Gen\n1:26",
    "בראשית 1:26",
  )
  expect read("As it says ({written}), 'Let us make'.") == "genesis 1:26"
  expect read("See 2 Sam 3:39 and I Sam. 1") == "2-samuel 3:39 | 1-samuel 1"
  expect read(each("*Genesis* 2:4", "Genesis (2:4)")) == "genesis 2:4"
  expect read(each("Genesis chapter 2", "Genesis, ch. 2", "Gen. 2")) == "genesis 2"
  expect read("Song of Songs 2:1") == "song 2:1"
  expect read("Obadiah 15-17, 21 and Obad 1:3") == "obadiah 1:15-17 | obadiah 1:21 | obadiah 1:3"
}

test "italics may begin or end inside a citation's word" {
  expect read(each("**G**enesis 1:26ff", "*Gen 1:26*ff", "_Gen 1:26_ff", "Gen 1:26_ff_"))
    == "genesis 1:26ff"
  expect read("G*d made (*Genesis* 3) and *Ex\n2:1*-3") == "genesis 3 | exodus 2:1-3"
}

test "a star or an underscore that isn't around words is still punctuation" {
  before = each("", "_Light_ and *dark*. ")
  after = each("", " _Light_ and *dark*.")
  for (text, expected) in [
    ("Genesis * 3", ""),
    ("Gen 1:2*3", "genesis 1:2"),
    ("Gen 1:1,\n* 3 things", "genesis 1:1"),
    ("Gen 1:1,\n*3 things\n*4 more", "genesis 1:1"),
    ("example.org/SS_Exodus_1947", ""),
    ("example.org/Rashi_on_Genesis_1:1_today", "genesis 1:1"),
  ] {
    expect (text, read(before + text + after)) == (text, expected)
  }
}

test "a Hebrew name is read with a keyboard's apostrophe, or with a maqaf" {
  expect read("ברא' 1:26") == "genesis 1:26"
  expect read("ברא' 1:99") == "no_such_verse: ברא' 1:99"
  expect read("Shir ha\u{05be}Shirim 2:1") == "song 2:1"
}

test "a name is the same whichever geresh, gershayim or hyphen the rabbi and the member type" {
  (name, marks): (Text, List<Text>) = each(
    ("דב#", ["\u{05f3}", "'", "’"]),
    ("דב# הימ# ב#", ["\u{05f3}", "'", "’"]),
    ("דה#ב", ["\u{05f4}", "\"", "”"]),
    ("דברי#הימים", ["\u{05be}", "-", "‐", "‑", " "]),
  )
  for listed in marks {
    tables = with_chronicles(name.replace("#", listed))
    for typed in marks {
      text = "{name.replace("#", typed)} 1:2; 2"
      expect (listed, text, references(tables, text))
        == (listed, text, ["2 Chronicles 1:2", "2 Chronicles 2"])
    }
  }
}

fn with_chronicles(abbreviation: WorkName) -> Library {
  var tables = samples.tanakh()
  work = Work { name: "2 Chronicles", abbreviations: [abbreviation], chapters: [17, 18] }
  tables.works.put("2-chronicles", work)
  tables
}

fn references(tables: Library, text: Str) -> List<Text> {
  scan(tables, text).citations.map(it => tables.reference(it.passage))
}

test "the Ch of 2 Ch is part of its name, if the rabbi lists it" {
  tables = with_chronicles("2 Ch")
  expect references(tables, "2 Ch 1:1 and II Ch. 2") == ["2 Chronicles 1:1", "2 Chronicles 2"]
  expect scan(tables, "See vol. 2 ch. 1") == Scan {}
}

test "a listed name is read as its work, whichever of the reader's own words it ends in" {
  word =
    each("Ch", "Chap", "Chapter", "Chapters", "V", "Vv", "Verse", "To", "And", "On", "Ff", "Cf")
  name = each("2 ", "Yamim ") + word
  tables = with_chronicles(name)
  for after in [" 2:3", ". 2:3", ", ch. 2, v. 3"] {
    expect references(tables, name + after) == ["2 Chronicles 2:3"]
  }
}

test "a number that begins one name may still follow another, unless that ends in \"to\"" {
  expect read("Genesis chapter, 2 Samuel") == "genesis 2"
  expect references(with_chronicles("To"), "To 2 Samuel 3") == ["2 Samuel 3"]
}

test "a range may cross chapters" {
  joined = each("-", "–", " - ", "—", " to ", " through ", "-Gen ")
  expect read("Gen 1:26{joined}2:3") == "genesis 1:26-2:3"
  expect read("Gen 1-3") == "genesis 1-3"
}

test "a range may name its book at both ends" {
  expect read(each("Gen 1:26 through Gen 2:3", "It runs from Genesis 1:26 to Genesis 2:3"))
    == "genesis 1:26-2:3"
  expect read("Gen 1:1-Gen 3") == "genesis 1:1 to chapter 3"
  expect read("Rashi on Gen 1:1-Rashi on Gen 1:3") == "rashi/genesis 1:1-3"
}

test "a range may have a long dash, or two hyphens for one" {
  expect read(each("Gen 1:26--2:3", "Gen 1:26 — 2:3", "Gen 1:26 -- 2:3")) == "genesis 1:26-2:3"
  expect read("Gen 1:26--99") == "no_such_verse: Gen 1:26--99"
}

test "a dash or a word between two citations may be only prose" {
  expect read("Compare Gen 1:27 to Gen 2:7") == "genesis 1:27 | genesis 2:7"
  expect read("So says Gen 1:27—Gen 2:7 differs") == "genesis 1:27 | genesis 2:7"
  expect read(each("Read Gen 1:1 through Ex 2:1", "From Gen 1:1 to Ex 2:1"))
    == "genesis 1:1 | exodus 2:1"
  expect read("Gen 1:1 - Rashi on Gen 1:3") == "genesis 1:1 | rashi/genesis 1:3"
  expect read("Gen 1:1 {each("—", "--")} {each("3 ways to read it", "7:30 pm")}") == "genesis 1:1"
}

test "the word after a range doesn't cut it short" {
  expect read("In 1 Sam 3:1-2 Samuel is a boy") == "1-samuel 3:1-2"
  expect read("Gen 4:8-9 Am I my brother's keeper?") == "genesis 4:8-9"
}

test "a list carries its book and chapter along" {
  expect read("Gen 1:1, 3-5; 2:4 and 6; 3, 4")
    == "genesis 1:1 | genesis 1:3-5 | genesis 2:4 | genesis 2:6 | genesis 3 | genesis 4"
  expect read("Gen 1:31-2:1, 3") == "genesis 1:31-2:1 | genesis 2:3"
  expect read("Gen 1:1, 2 Sam 3:4") == "genesis 1:1 | 2-samuel 3:4"
  expect read("Gen 1:1, 2nd word") == "genesis 1:1"
  expect read("Gen 1:1, and 2 Samuel too") == "genesis 1:1"
  expect read(each("Compare Gen 1:1 to Ex 2:1", "- Gen 1:1\n- Ex 2:1"))
    == "genesis 1:1 | exodus 2:1"
}

test "a list goes on after the period of ff." {
  expect read("Gen 1:26ff.; 2:4") == "genesis 1:26ff | genesis 2:4"
  expect read("Gen 1:26 ff. and 2:99") == "genesis 1:26ff | no_such_verse: 2:99"
  expect read(each("Gen 1:26ff. And 3 people agreed", "Gen 1:26ff. 3 people agreed"))
    == "genesis 1:26ff"
}

test "a commentary is cited by its own chapters, or by the verse that it explains" {
  expect read(each("Genesis Rabbah 2:1", "Gen. Rab. 2:1")) == "rabbah 2:1"
  expect read(each("Rashi on Gen 1:1", "Rashi, Gen 1:1", "Rashi (Gen 1:1)", "רש\"י על בראשית 1:1"))
    == "rashi/genesis 1:1"
  expect read("Rashi, 1 Sam 3:4, 6") == "rashi/1-samuel 3:4 | rashi/1-samuel 3:6"
  expect read(each("So says Rashi. Gen 1:1 agrees", "Sforno on Gen 1:1")) == "genesis 1:1"
  expect read("Rashi 1040-1105") == ""
  expect read("Gen Rab 2:6") == "no_such_verse: Gen Rab 2:6"
  expect read("Rashi on Gen 1:32") == "no_such_verse: Rashi on Gen 1:32"
  expect read("Rashi 1:1") == "names_no_book: Rashi 1:1"
}

const commentators: [WorkName; 5] = ["Ramban", "Rashbam", "Ibn Ezra", "Bekhor Shor", "Targum"]

fn with_commentators() -> Library {
  var tables = samples.tanakh()
  for name in commentators {
    tables.works.put(name, Work { name, abbreviations: [], chapters: none, is_commentary: true })
  }

  tables
}

test "a ram isn't Ramban, and Ibn Ezra isn't Ezra" {
  tables = with_commentators()
  expect references(tables, each("He saw a ram (Gen 2:13)", "The Ram, Gen 2:13"))
    == ["Genesis 2:13"]
  expect references(tables, "Ramb. on Gen 2:13") == ["Ramban on Genesis 2:13"]
  expect scan(tables, each("Ibn Ezra 1089-1167", "Ibn Ezra 2")) == Scan {}
  expect scan(tables, "Rash. on Gen 1:1").problems.map(it => (it.written, it.message))
    == [("Rash. on Gen 1:1", "This could be Rashbam or Rashi.")]
}

test "the start of a commentator's name is theirs just if it has a capital and a preposition" {
  tables = with_commentators()
  all = ["Rashi"] + commentators.map(name => name[..])
  for name in all {
    expect scan(tables, "{name} {each("2", "1089-1167", "chapter 2")}") == Scan {}
    expect references(tables, "{name.lower_ascii()} (Gen 1:1)") == ["{name} on Genesis 1:1"]
    last_word = (name.find_last(' ') else -1) + 1
    for size in last_word + 3..name.size {
      start = name[..size]
      for prose in [
        "{start} (Gen 1:1)",
        "{start}, Gen 1:1",
        "{start.lower_ascii()} (Gen 1:1)",
        "{start.lower_ascii()} to Gen 1:1",
      ] {
        expect (prose, references(tables, prose)) == (prose, ["Genesis 1:1"])
      }

      for place in ["1:1", "1"] {
        cited = "{start}. on Gen {place}"
        if all.count(other => other.starts_with(start)) == 1 {
          expect references(tables, cited) == ["{name} on Genesis {place}"]
        } else {
          expect scan(tables, cited).problems.map(it => it.code) == [:ambiguous_name]
        }
      }
    }
  }
}

test "a verse word after a chapter's number means what a colon does" {
  expect read(each("Gen 6v8", "gen 6 V.8", "Gen 6,\nverse 8", "Gen 6, verse\n8a")) == "genesis 6:8"
  expect read("Gen 1, vv. 26ff; 2 verse 4, 6") == "genesis 1:26ff | genesis 2:4 | genesis 2:6"
  expect read("Jud 1, verse 1") == "ambiguous_name: Jud 1, verse 1"
  expect read("Rashi 1, verse 1") == "names_no_book: Rashi 1, verse 1"
  expect read("Gen 1, verse 2:3") == "unreadable: Gen 1, verse 2:3"
  expect read("Gen 1 v 99999999999999999999") == "unreadable: Gen 1 v 99999999999999999999"
}

test "a verse word anywhere else is prose" {
  expect read(each("See verse 5", "Genesis, verse 5", "Jud v. 5", "Rashi, v. 5")) == ""
  expect read(each("We finished Obadiah. Verse 22 is next", "Genisis 1, verse 1")) == ""
  expect read(each("Gen 1. Verse 5", "Gen 1, verse. 5", "Gen 1 to verse 5", "Gen 1 and verse 5"))
    == "genesis 1"
  expect read(each("Gen 1:1, verse 5", "Gen 1, verse 1 and verse 5")) == "genesis 1:1"
  expect read(each("Gen 1:1-5, verse 3 above all", "Gen 1:1-5\nVerse 3")) == "genesis 1:1-5"
  expect read("Gen 1:1, 3, verse 5") == "genesis 1:1 | genesis 1:3"
  expect read("Obadiah 1-4, verse 3 above all") == "obadiah 1:1-4"
}

test "a number before a verse word is a chapter if it can't be a later verse" {
  expect read(each("Gen 1:26 to 2, verse 3", "Gen 1 v. 26-2 v. 3")) == "genesis 1:26-2:3"
  expect read(each("Gen 1v1-2v3", "Gen 1:1-Gen 2, verse 3")) == "genesis 1:1-2:3"
  expect read("Gen 1 verse 26 and 2 verse 4") == "genesis 1:26 | genesis 2:4"
}

test "a citation that begins in words may go on in the same words" {
  expect read(each("Genesis 1 verse 1 to 6 verse 8", "Genesis 1, verse 1 to 6, verse 8"))
    == "genesis 1:1-6:8"
  expect read("Gen. 1 v. 1-2 v. 99") == "no_such_verse: Gen. 1 v. 1-2 v. 99"
  expect read("Gen 1 verse 1, 3 and 4 verse 2") == "genesis 1:1 | genesis 1:3 | genesis 4:2"
  expect read(each("Gen 1, verses 1-5, verse 3 above all", "Gen 1 v. 1-5\nVerse 3 is the key"))
    == "genesis 1:1-5"
}

test "a range's far end may say what its number is" {
  expect read(each("Gen 1:26 to Ch. 2:3", "Gen 1:26 to verse 2:3")) == "genesis 1:26-2:3"
  expect read("Gen 1:1, 3 to verse 5") == "genesis 1:1 | genesis 1:3-5"
  expect read("Gen 1:1-Gen ch. 1") == "genesis 1:1ff"
  expect read("Gen 1:26 to chapter 1 and 4") == "genesis 1:26ff | genesis 4"
  expect read(each("Gen 1:1-3-verse 5", "Gen 1:1-3-chapter 5")) == "unreadable: Gen 1:1-3"
  expect read("Gen 1:1-Obadiah v. 3") == "crosses_books: Gen 1:1-Obadiah v. 3"
  expect read(each("Gen 1:1 to chapter and verse", "Gen 1:1 to verses unknown")) == "genesis 1:1"
}

test "a book of one chapter may be cited in words" {
  expect read(each("obadiah v 15", "Obad. v. 15", "*Obadiah* (verse 15)", "Obadiah 1, verse 15"))
    == "obadiah 1:15"
  expect read("Obadiah vv. 3, 5 to verse 7") == "obadiah 1:3 | obadiah 1:5-7"
  expect read("Obadiah chapter 1") == "obadiah 1:1ff"
}

test "ordinary prose isn't a citation" {
  prose = each(
    "I am 2 minutes late",
    "We finished Genesis. 3 people stayed",
    "Notes on Genesis\n\n1. Light",
    "Amos, 2 of us think",
    "We meet at 7:30, or Tuesday 7:30 pm, or Shabbat 9:00am",
    "Page 3.2",
    "`Gen 99:1` and `Tuesday 7:30`",
  )
  expect read(prose) == ""
}

test "a name that ends one sentence doesn't begin a citation in the next" {
  expect read("We finished Genesis. Chapter 3 of Exodus is next.") == ""
  expect read("We finished Obadiah. Chapter 3 of Jonah is next.") == ""
  expect read("So says Rashi. On Gen 1:1, I differ.") == "genesis 1:1"
}

test "a reading may have several paragraphs, but each has to name its book" {
  tables = samples.tanakh()
  found = scan_list(tables, "Gen 1:1;\n\nEx 2\n\nObad 3")
  expect found.citations.map(it => it.written) == ["Gen 1:1", "Ex 2", "Obad 3"]
  expect found.problems.is_empty()
  expect scan_list(tables, "Gen 1:1,\n\n3").problems.map(it => it.code) == [:unreadable]
}

test "an impossible citation is a problem" {
  expect read("Gen 1:32") == "no_such_verse: Gen 1:32"
  expect read("Gen 1:0") == "no_such_verse: Gen 1:0"
  expect read("Gen 1:26-2:26") == "no_such_verse: Gen 1:26-2:26"
  expect read("Gen 7") == "no_such_chapter: Gen 7"
  expect read("Gen 2:5-3") == "backwards_range: Gen 2:5-3"
  expect read("Gen 1:1, 99") == "genesis 1:1 | no_such_verse: 99"
  expect read("Genisis 1:1") == "unknown_name: Genisis 1:1"
  expect read("3 Samuel 1:1") == "unknown_name: Samuel 1:1"
  expect read("Jud 1:1") == "ambiguous_name: Jud 1:1"
  expect read("1 Sam 3:1-2 Sam 1:4") == "crosses_books: 1 Sam 3:1-2 Sam 1:4"
  expect read("Gen 1:2:3") == "unreadable: Gen 1:2:3"
  expect read("Gen 1:1-3-5") == "unreadable: Gen 1:1-3"
  expect read("Gen 1:99999999999999999999") == "unreadable: Gen 1:99999999999999999999"
}

// These are written out again from README.md, so that a slip in the code's list is caught.
const everyday_words = """
  after also and at before but by cf chapter compare for from in like now of on see since so then to
  unlike until verse verses with yet
  """

fn capitalized(word: Str) -> Text { unicode.upper(word[..1]) + word[1..] }

test "giving an ordinary word capitals changes nothing about how a note is read" {
  tables = samples.tanakh()
  before = each("", "Gen 1:1 is first. ", "Cf. Genisis 1:1. ")
  after = each(" 2:4", ". 99:1-3, 5", " 2:4; Ex 1:1", " Genisis 2:4")
  for word in everyday_words.words() {
    expected = scan(tables, before + word + after)
    for written in [capitalized(word), unicode.upper(word)] {
      expect (written, scan(tables, before + written + after)) == (written, expected)
    }
  }
}

test "any other capitalized word before a chapter and verse is returned" {
  near_misses = everyday_words.words().map(word => capitalized(word) + "x")
  for word in near_misses + ["Tuesday", "The", "Chapters", "Ch", "V", "Be", "Un"] {
    expect read("{word} 7:30") == "unknown_name: {word} 7:30"
  }
}

test "an ordinary word that names a work is read as that work" {
  var tables = samples.tanakh()
  tables.works.put("sotah", Work { name: "Sotah", abbreviations: ["So"], chapters: [9, 6] })
  tables.works.put("forms", Work { name: "Forms", abbreviations: [], chapters: [9] })
  found = scan(tables, "So 2:4. For 1:3. So 2:7.")
  expect found.citations.map(it => tables.reference(it.passage)) == ["Sotah 2:4", "Forms 1:3"]
  expect found.problems.map(it => it.code) == [:no_such_verse]
}

test "a problem says where it is and what the tables have" {
  expect scan(samples.tanakh(), "אור: Gen 1:32").problems == [
    Problem {
      written: "Gen 1:32",
      at: 5,
      code: :no_such_verse,
      message: "Genesis 1 has no verse 32. Its last is 31.",
    },
  ]
}

type Small = Int where 0 <= it <= 33

test "a range is accepted just when the table has both ends, in order" (
  a: Small,
  b: Small,
  c: Small,
  d: Small,
) {
  (first_chapter, last_chapter, lengths) = (a % 5, c % 5, [0, 22, 25, 22, 0])
  is_possible = 1 <= b <= lengths[first_chapter]
    and 1 <= d <= lengths[last_chapter]
    and (first_chapter, b) <= (last_chapter, d)
  found = scan(samples.tanakh(), "Ex {first_chapter}:{b}-{last_chapter}:{d}")
  expect (found.citations.size, found.problems.size) == if is_possible { (1, 0) } else { (0, 1) }
}

const pieces: [Str; 29] = [
  "Gen", "Obad", "Jud", "Sam", "Xyz", "Rashi", "on", "Rab", "1", "2", "31", "0", ":", ":", ".", "-",
  ",", ";", " ", " ", "\n", "ff", "and", "`", "pm", "v", "verse", "ch", "to",
]

test "whatever is accepted from a jumble is in the tables, and reads back the same" (
  picks: List<u8>,
) {
  tables = samples.tanakh()
  text = picks.map(pick => pieces[pick % pieces.size]).join("")
  for citation in scan(tables, text).citations {
    passage = citation.passage
    expect passage.range.fault(tables.chapters(passage.work)) is none
    again = scan(tables, tables.reference(passage)).citations
    expect again.map(it => tables.span(it.passage)) == [tables.span(passage)]
  }
}

// Proves that the numbers in each of README.md's forms are read as the range that they spell. The
// forms are written out again here, as tokens, so that a slip in the reader can't change them too.
part of numbers

spec fn number_at(all: [Token], at: Int) -> Int? {
  token = try all.get(at)
  if token.kind is :number { token.key.to_int() } else { none }
}

// The key of a word or a mark, or "" if there's none here.
spec fn key_at(all: [Token], at: Int) -> Str { all.get(at)?.key else "" }

spec fn touches(all: [Token], at: Int) -> Bool { all.get(at)?.gap is some(:touching) }

// If "verse", "v." or the like is here, returns where it ends.
spec fn after_verse_word(all: [Token], at: Int) -> Int? {
  word = key_at(all, at)
  if word == "verse" or word == "verses" { return at + 1 }
  if word != "v" and word != "vv" { return none }
  if key_at(all, at + 1) == "." { at + 2 } else { at + 1 }
}

spec fn after_chapter_word(all: [Token], at: Int) -> Int? {
  word = key_at(all, at)
  if word == "chapter" or word == "chapters" { return at + 1 }
  if word != "ch" and word != "chap" { return none }
  if key_at(all, at + 1) == "." { at + 2 } else { at + 1 }
}

// Whether a number that ends here has nothing more to it, as 2:4a, 2:4ff, 7:30 pm and 1:2:3 do.
spec fn ends_at(all: [Token], at: Int) -> Bool {
  token = all.get(at) else return true
  if token.kind is :word {
    return token.gap is not :touching
      and token.key != "ff"
      and token.key != "am"
      and token.key != "pm"
      and token.key != "a"
      and token.key != "p"
  }

  all.get(at + 1)?.kind is not some(:number) or (token.key != ":" and token.key != ".")
}

spec fn has_colon(all: [Token], at: Int) -> Bool {
  (key_at(all, at + 1) == ":" or key_at(all, at + 1) == ".")
    and touches(all, at + 1)
    and touches(all, at + 2)
}

// Whether the tokens from `at` to `end` are "1:26", "1.26", "1, verse 26", "1 v. 26" or the like.
spec fn spells(all: [Token], at: Int, end: Int, place: Place) -> Bool {
  place.verse is not none
    and number_at(all, at) == place.chapter
    and number_at(all, end - 1) == place.verse
    and ((has_colon(all, at) and end == at + 3)
      or after_verse_word(all, word_after(all, at)) == end - 1)
    and ends_at(all, end)
}

// What follows the number that's here, apart from a comma.
spec fn word_after(all: [Token], at: Int) -> Int {
  if key_at(all, at + 1) == "," { at + 2 } else { at + 1 }
}

// Whether they're "28" or "verse 28" in the chapter of `first`, or else "2:3" or "chapter 2, verse
// 3". If the near end, which begins at `near`, has "verse" or "v", they may be "2, verse 3" too.
spec fn spells_far_end(all: [Token], near: Int, at: Int, end: Int, range: Range) -> Bool {
  Range { first, last } = range
  near_word = key_at(all, word_after(all, near))
  goes_on_in_words = (near_word == "verse" or near_word == "v")
    and all.get(at + 1)?.gap is not some(:line_break)
    and after_verse_word(all, word_after(all, at)) is not none
  is_verse_alone = last.chapter == first.chapter
    and last.verse is some(verse)
    and number_at(all, end - 1) == verse
    and ends_at(all, end)
    and (after_verse_word(all, at) == end - 1
      or (end == at + 1 and verse > (first.verse else 0) and not goes_on_in_words))
  is_verse_alone
    or ((has_colon(all, at) or goes_on_in_words) and spells(all, at, end, last))
    or (after_chapter_word(all, at) is some(number) and spells(all, number, end, last))
}

spec fn Point.means(self, place: Place, end: Int) -> Bool {
  @major == place.chapter and @minor == place.verse and @ending is :plain and @next == end
}

pub proof fn colon_and_words_agree(all: [Token], at: Size, end: Size, place: Place) {
  require spells(all, at, end, place)
  claim chapter_at(all, at) is some(point) and point.means(place, end)
}

// `joiner` is where the dash or the "to" is. `chapter` is any that a list had reached before.
pub proof fn range_reads_as_written(
  all: [Token],
  at: Size,
  joiner: Size,
  end: Size,
  range: Range,
  chapter: Int?,
) {
  require spells(all, at, joiner, range.first), spells_far_end(all, at, joiner + 1, end, range)
  claim chapter_at(all, at) is some(from)
    and from.next == joiner
    and far_end_at(all, joiner + 1, range.first.verse, from.in_words) is some(to)
    and to.next == end
    and range_of(from, to, chapter) == range

  colon_and_words_agree(all, at, joiner, range.first)
}

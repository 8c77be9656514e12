// Draws notes whose author knows which citations are asides, by README.md's four rules.
import random { Rng }
import ./citations
import ./samples

type Author { rng: Rng, text: Text = "", meant: List<Bool> = [] }

fn Author.write(edit self, choices: [Str]) { @text.add(choices[@rng.below(choices.size)]) }

fn Author.cite(edit self, is_aside: Bool) {
  @write(["Gen 1:1", "Ex. 2", "Gen. Rab. 2:1", "Rashi (Gen 1:2-3)", "Obad. v. 3", "*Genesis* 1.4"])
  @meant.push(is_aside)
}

// Writes citations among other things. None of `others` may end what they're in.
fn Author.mix(edit self, is_aside: Bool, others: [Str] = []) {
  for at in 0..@rng.between(1, 4) {
    if at > 0 { @write(["; ", ", ", " and ", " or ", " — "]) }
    match @rng.below(4) {
      0 => @write(["Berakhot 2a", "`Berakhot 1:1`", "Kimhi on it", "(a gloss)", "[sic]", "a.org"])
      1 if not others.is_empty() => @write(others)
      else => @cite(is_aside)
    }
  }
}

fn Author.open_aside(edit self) {
  @write(["cf.", "Cf", "e.g.,", "E. g.", "see also", "**See also:**"])
}

const nested: [Str; 3] = ["cf. this", "(cf. that)", "e.g. those"]

fn Author.bracketed(edit self) {
  (open, close) = [("(", ")"), ("[", "]")][@rng.below(2)]
  @text.add("So {open}")
  @mix(is_aside: false)
  @write([", ", ". "])
  @open_aside()
  @write([" ", "\n"])
  @mix(is_aside: true, others: ["Yes. No", "why? So", "a\nline", "(a (b) c)", "(cf. that)"])
  @write([close, close, "\n\n"])
  @text.add(" says ")
}

fn Author.listed(edit self) {
  @write(["", "So, "])
  @open_aside()
  @write(["\n", "\n\n"])
  for at in 0..@rng.between(1, 3) {
    @write(["{at + 1}. ", "{at + 1}) ", "- ", "• ", "* ", "  - ", "-", "•"])
    @mix(is_aside: true, others: nested + ["Yes. No", "Yes. Cf. this"])
    @write(["\n", ",\n", ";\n", " and\n", " to\n\n", ".\r\n", "\n \n"])
  }

  @write(["So ", "*So* "])
}

fn Author.sentence(edit self) {
  @write(["", "\"", "> "])
  @open_aside()
  @write([" ", "\n"])
  @mix(is_aside: true, others: nested + ["a\nline"])
  @write([". ", "? ", "!\n", ".\" ", "\n\n"])
}

fn Author.run(edit self) {
  @text.add("Some verses, ")
  @open_aside()
  @write([" Gen 1:1, ", " Rashi on Gen. 1:2 and "])
  @meant.push(true)
  @cite(is_aside: true)
  @write([", prepare for ", " - Berakhot 2a; ", ". "])
}

test "an aside takes in all that its brackets, list or sentence do, and no more" (seed: u64) {
  tables = samples.tanakh()
  for stream in 0..10 {
    var author = Author { rng: random.stream(seed, stream) }
    for _ in 0..author.rng.between(1, 3) {
      match author.rng.below(4) {
        0 => author.bracketed()
        1 => author.listed()
        2 => author.sentence()
        else => author.run()
      }

      author.mix(is_aside: false)
      author.write([". ", ".\n", "\n\n"])
    }

    found = citations.scan(tables, author.text)
    expect (author.text, found.citations.map(it => it.is_aside)) == (author.text, author.meant)
    expect (author.text, found.problems.size) == (author.text, 0)
  }
}

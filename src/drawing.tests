// Helpers for the tests that draw texts at random, and compare how they're read.
import random { Rng }
import unicode
import ./citations { Scan }
import ./library { Passage }
import ./mistakes { Mistake }

pub fn pick(edit rng: Rng, choices: [Str]) -> Text { choices[rng.below(choices.size)] }

// It may be in lower case, in capitals or capitalized.
pub fn pick_in_any_case(edit rng: Rng, choices: [Str]) -> Text {
  word = pick(edit rng, choices)
  pick(edit rng, [word, unicode.upper(word), unicode.upper(word[..1]) + word[1..]])
}

// The passages, whether each is an aside, and the mistakes.
pub fn meaning(found: Scan) -> (List<(Passage, Bool)>, List<Mistake>) {
  (found.citations.map(it => (it.passage, it.is_aside)), found.problems.map(it => it.code))
}

// What can be wrong with a citation, and the words that tell its author.
import ./library { WorkName }
import ./verses { Fault }

pub type Mistake =
  | unknown_name
  | ambiguous_name
  | no_such_chapter
  | no_such_verse
  | backwards_range
  | crosses_books
  | names_no_book
  | wrong_work
  | unreadable

// Something for the author to correct. `at` counts characters from the start of the text.
pub data Problem { written: Text, at: Int, code: Mistake, message: Text }

// What a problem says, apart from where it is.
pub data Advice { code: Mistake, message: Text }

pub const unknown_name = Advice {
  code: :unknown_name,
  message: "No book or commentary has this name. If it isn't a citation, put it in backticks.",
}

pub const crosses_books = Advice {
  code: :crosses_books,
  message: "A range stays within one book. Cite each book separately.",
}

pub const unreadable_numbers = Advice {
  code: :unreadable,
  message: "Write a chapter and verse as in 1:26, and a range as in 1:26-2:3.",
}

pub const not_a_list = Advice {
  code: :unreadable,
  message: "Write only citations here, as in Genesis 1:1-6:8; Isaiah 42:5-21.",
}

pub fn ambiguous_name(choices: [WorkName]) -> Advice {
  Advice { code: :ambiguous_name, message: "This could be {choices.join(" or ")}." }
}

pub fn names_no_book(commentator: Str) -> Advice {
  Advice { code: :names_no_book, message: "Name the book too, as in {commentator} on Genesis 1:1." }
}

// With no commentary's name, it's a book that was wanted.
pub fn wrong_work(commentary: Text?) -> Advice {
  wanted = commentary else "a book, and not a commentary"
  Advice { code: :wrong_work, message: "This has to cite {wanted}." }
}

pub fn impossible_range(fault: Fault, work: Str, chapter_count: Int) -> Advice {
  match fault {
    :no_chapter(chapter) => Advice {
      code: :no_such_chapter,
      message: "{work} has no chapter {chapter}. Its last is {chapter_count}.",
    }
    :no_verse(chapter, verse, length) => Advice {
      code: :no_such_verse,
      message: "{work} {chapter} has no verse {verse}. Its last is {length}.",
    }
    :backwards => Advice { code: :backwards_range, message: "This range ends before it begins." }
  }
}

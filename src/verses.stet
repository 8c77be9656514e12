// Chapters and verses, within one book.

pub type ChapterLength = Int where 1 <= it <= 1_000

// How many verses each chapter of a book has, starting with chapter 1.
pub type Chapters = List<ChapterLength> where 1 <= it.size <= 1_000

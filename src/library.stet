// The tables that the rabbi supplies.
import server/store
import ./verses { Chapters }

// The rabbi chooses a work's id. It stays the same when the work is renamed or corrected.
pub type WorkId = Text
  where 1 <= it.size <= 64 and it.bytes.all(byte => byte is 'a'..='z' | '0'..='9' | '-')

pub type WorkName = Text where 1 <= it.char_count() <= 80
pub type Abbreviations = List<WorkName> where it.size <= 50

pub data Work { name: WorkName, abbreviations: Abbreviations, chapters: Chapters }

pub type Library { pub works: store.Table<Text, Work> = store.Table() }
pub Library is store.Tables

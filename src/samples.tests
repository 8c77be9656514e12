// Tables, notes and callers for the tests that don't start the server.
import server/saved_state
import ./access { Viewer }
import ./library { Abbreviations, Library, Work, WorkName }
import ./note { Note }
import ./verses { Chapters }

fn book(name: WorkName, abbreviations: Abbreviations, chapters: Chapters) -> Work {
  Work { name, abbreviations, chapters }
}

// The longer books are cut off after a few chapters.
pub fn tanakh() -> Library {
  var all = Library {}
  all.works.put("genesis", book("Genesis", ["Gn", "Bereshit", "בראשית"], [31, 25, 24, 26, 32, 22]))
  all.works.put("exodus", book("Exodus", ["Ex", "Sh'mot"], [22, 25, 22]))
  all.works.put("judges", book("Judges", [], [36, 23]))
  all.works.put("judith", book("Judith", [], [16, 28]))
  all.works.put("1-samuel", book("1 Samuel", [], [28, 36, 21]))
  all.works.put("2-samuel", book("2 Samuel", [], [27, 32, 39]))
  all.works.put("ezekiel", book("Ezekiel", [], [28, 10]))
  all.works.put("amos", book("Amos", ["Am"], [15, 16]))
  all.works.put("obadiah", book("Obadiah", [], [21]))
  all.works.put("song", book("Song of Songs", ["Shir ha-Shirim"], [17, 17]))
  all.works.put("ezra", book("Ezra", ["Eze"], [11, 70]))
  all.works.put("rabbah", Work { ..book("Genesis Rabbah", [], [15, 5]), is_commentary: true })
  all.works.put("rashi", Work {
    name: "Rashi",
    abbreviations: ["רש\"י"],
    chapters: none,
    is_commentary: true,
  })

  all
}

// It sets just the fields that the first build saved, so it also stands for an old row.
pub const plain_note = Note {
  author: "ann",
  author_name: "Ann",
  group: none,
  posted: Moment.epoch(),
  title: none,
  text: "a",
  citations: [],
  subject: [],
}

pub fn viewer(id: Str) -> Viewer {
  access.writer_for(saved_state.fake_tx(id, Moment.epoch(), 0))
}

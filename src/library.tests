import ./samples

fn ids_called(written: Str) -> Text {
  name = Name.read(written) else return "not a name"
  samples.tanakh().works_called(name).map(((id, _)) => id).join(" ")
}

test "a book is found by its name, a listed abbreviation or its first letters" {
  expect ids_called(each("Genesis", "GENESIS", "Gn", "Gen.", "gene", "Bereshit", "בראשית"))
    == "genesis"
  expect ids_called(each("2 Samuel", "2Sam", "II Sam.")) == "2-samuel"
  expect ids_called(each("Song of Songs", "Shir ha-Shirim", "shir ha shirim")) == "song"
  expect ids_called(each("Ge", "Genisis", "Genesises", "Samuel", "Exodus Rabbah")) == ""
}

test "an abbreviation may fit two books, unless the rabbi gave it to one" {
  expect ids_called("Jud") == "judges judith"
  expect ids_called("Judg") == "judges"
  expect ids_called("Ezr") == "ezra"
  expect ids_called("Eze") == "ezra"
}

expect ids_called(each("", "12", "1. Samuel", "Gen:", "a b c d e f g h i")) == "not a name"

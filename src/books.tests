import server/scenarios { anonymous, kill, start }
import ./scenes { log_in, sign_up, with_server }

const ruth = `{"name":"Ruth","chapters":[22,23,18,22]}`

test "only the rabbi supplies a book, and it survives a crash" with scenarios {
  with_server(() => {
    rabbi = log_in("rabbi")
    expect anonymous().put("/books/ruth", ruth).status() == 401
    expect sign_up(rabbi, "ann").put("/books/ruth", ruth).status() == 403
    expect rabbi.put("/books/ruth", `{"name":"Ruth","chapters":[22,0]}`).status() == 400
    expect rabbi.put("/books/ruth", `{"name":"Ruth","chapters":[]}`).status() == 400
    expect rabbi.put("/books/ruth", ruth).status() == 201

    kill()
    start([])
    expect rabbi.put("/books/ruth", ruth).status() == 200
  })
}

test "members can list the books, and no two books share a name" with scenarios {
  with_server(() => {
    rabbi = log_in("rabbi")
    expect rabbi.put("/books/ruth", ruth).status() == 201
    expect rabbi.put("/books/rut", `{"name":"Rut","abbreviations":["RUTH."],"chapters":[1]}`)
        .status()
      == 409
    expect rabbi.put("/books/rut", `{"name":"1:2","chapters":[1]}`).text_at("error") == "bad_name"

    // One book may list a name twice.
    expect rabbi.put("/books/ruth", `{"name":"Ruth","abbreviations":["Ru","Ru."],"chapters":[22]}`)
        .status()
      == 200
    expect sign_up(rabbi, "ann").get("/books").json_at("books")
      == `[{"id":"ruth","name":"Ruth","abbreviations":["Ru","Ru."],"chapters":[22]}]`
  })
}

test "a commentary is listed apart from the books, and a work keeps its kind" with scenarios {
  with_server(() => {
    rabbi = log_in("rabbi")
    expect rabbi.put("/books/ruth", ruth).status() == 201
    expect rabbi.put("/commentaries/rashi", `{"name":"Rashi"}`).status() == 201
    expect rabbi.get("/commentaries").json_at("commentaries")
      == `[{"id":"rashi","name":"Rashi","abbreviations":[]}]`
    expect rabbi.get("/books").int_at("books.size") == 1

    expect rabbi.put("/commentaries/ruth", ruth).text_at("error") == "wrong_kind"
    expect rabbi.put("/commentaries/rashi", `{"name":"Rashi","chapters":[1]}`).text_at("error")
      == "wrong_kind"
    expect rabbi.post("/notes", `{"text":"Rashi, Ruth 1:16"}`).text_at("subject.0")
      == "Rashi on Ruth 1:16"
  })
}

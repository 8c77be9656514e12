// These tests run the real server on a simulated network, disk and clock.
import server/scenarios { TestClient, anonymous, as_user, day, kill, start, wait }

fn with_server(scene: fn()) {
  scenarios.run(main, settings: ["RABBI_NAME=rabbi", "RABBI_PASSWORD=rabbi password"], scene)
}

fn sign_up(name: Str) -> TestClient {
  as_user(name).with_login(anonymous().post("/join", "name={name}&password={name}+password", :form))
}

fn log_in(name: Str) -> TestClient {
  as_user(name)
    .with_login(anonymous().post("/login", "name={name}&password={name}+password", :form))
}

const ruth = `{"name":"Ruth","chapters":[22,23,18,22]}`

test "only the rabbi supplies a book, and it survives a crash" with scenarios {
  with_server(() => {
    rabbi = log_in("rabbi")
    expect anonymous().put("/books/ruth", ruth).status() == 401
    expect sign_up("ann").put("/books/ruth", ruth).status() == 403
    expect rabbi.put("/books/ruth", `{"name":"Ruth","chapters":[22,0]}`).status() == 400
    expect rabbi.put("/books/ruth", `{"name":"Ruth","chapters":[]}`).status() == 400
    expect rabbi.put("/books/ruth", ruth).status() == 201

    kill()
    start([])
    expect rabbi.put("/books/ruth", ruth).status() == 200
  })
}

test "an old session needs the password to delete the account" with scenarios {
  with_server(() => {
    ann = sign_up("ann")
    wait(day)
    expect ann.delete("/me").status() == 403
    expect ann.call("DELETE", "/me", `{"password":"ann password"}`).status() == 204
  })
}

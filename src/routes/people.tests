import json
import server/scenarios { anonymous, start }
import ../helpers { credentials, id_of, start_with_manager, with_server }

with scenarios

test "a manager adds a hand, who can work until they're disabled" {
  with_server(() => {
    mia = helpers.log_in("mia")
    id = helpers.add_hand(mia, "hal")
    hal = helpers.log_in("hal")
    expect hal.get("/tables").status() == 200
    expect mia.post("/people", credentials("hal")).status() == 409

    expect mia.post("/people/{id}/disable", "").status() == 204
    expect hal.get("/tables").status() == 401
    expect anonymous().post("/login", credentials("hal")).status() == 403

    expect mia.post("/people/{id}/enable", "").status() == 204
    expect helpers.log_in("hal").get("/tables").status() == 200
  })
}

test "people are listed in pages" {
  with_server(() => {
    mia = helpers.log_in("mia")
    _ = helpers.add_hand(mia, "hal")
    first = mia.get("/people?limit=1")
    second = mia.get("/people?limit=1&from={first.text_at("next")}")
    expect [first, second].map(page => page.text_at("people.0.name")).sorted() == ["hal", "mia"]
    expect second.json_at("next") == "null"
  })
}

test "a hand changes their password, and a manager can reset it" {
  with_server(() => {
    mia = helpers.log_in("mia")
    id = helpers.add_hand(mia, "hal")
    change = `{"old_password":"hal password","password":"only hal knows"}`
    expect helpers.log_in("hal").post("/password", change).status() == 200
    expect anonymous().post("/login", credentials("hal")).status() == 401

    expect mia.post("/people/{id}/password", `{"password":"hal password"}`).status() == 204
    expect anonymous().post("/login", credentials("hal")).status() == 200
  })
}

test "a new manager can shut the old one out, and not the other way round" {
  with_server(() => {
    start_with_manager("first")
    first = helpers.log_in("first")
    start_with_manager("second")
    second = helpers.log_in("second")
    (first_id, second_id) = (id_of("first", second), id_of("second", second))
    restarts = each(true, false)
    if restarts { start([]) }

    expect first.post("/people/{second_id}/disable", "").status() == 403
    expect first.post("/people/{second_id}/password", `{"password":"first knows"}`).status() == 403
    expect second.post("/people/{second_id}/disable", "").status() == 403
    expect second.post("/people/{first_id}/disable", "").status() == 204

    // Not even starting with the old name lets them back in.
    if restarts { start_with_manager("first") }
    expect first.get("/tables").status() == 401
    expect anonymous().post("/login", credentials("first")).status() == 403
    _ = helpers.add_hand(second, "hal")
    expect second.put("/tables/t", json.encode(helpers.standard_table())).status() == 200
  })
}

test "the account routes that take nothing also take an empty object" {
  body = each("", `{}`)
  with_server(() => {
    mia = helpers.log_in("mia")
    id = helpers.add_hand(mia, "hal")
    for path in ["/people/{id}/disable", "/people/{id}/enable", "/logout"] {
      expect mia.post(path, body).status() == 204
    }

    expect mia.get("/tables").status() == 401
  })
}

import server/scenarios { anonymous, kill, start }
import ./scenes { add_operator, log_in, with_server }

with scenarios

test "the admin is added once, and only an operator sees the list" {
  with_server(() => {
    admin = log_in("admin")
    kill()
    start([])
    expect admin.get("/operators").int_at("operators.size") == 1
    expect admin.get("/operators").text_at("operators.0.email") == "admin@example.com"
    expect anonymous().get("/operators").status() == 401

    expect admin.post("/logout", "").status() == 204
    expect admin.get("/operators").status() == 401
  })
}

test "only an admin adds an operator, whose address has to be new and usable" {
  with_server(() => {
    admin = log_in("admin")
    ann = add_operator(admin, "ann")
    add = `{"password":"a long password","email":`
    expect ann.client.post("/operators", add + `"bo@example.com"}`).status() == 403
    expect admin.post("/operators", add + `"ANN@example.com"}`).status() == 409
    expect admin.post("/operators", add + `"bo"}`).status() == 400
    expect admin.post("/operators", add + `"bo%evil.test@example.com"}`).status() == 400
    expect admin.get("/operators").int_at("operators.size") == 2
  })
}

test "an operator sets their own duty, and an admin anyone's" {
  with_server(() => {
    admin = log_in("admin")
    (ann, bo) = (add_operator(admin, "ann"), add_operator(admin, "bo"))
    ann.set_duty(true)
    expect bo.client.put("/operators/{ann.id}/duty", `{"on_duty":false}`).status() == 403
    expect admin.get("/operators").json_at("operators.1.on_duty") == "true"
    expect admin.put("/operators/{ann.id}/duty", `{"on_duty":false}`).status() == 200
    expect admin.get("/operators").json_at("operators.1.on_duty") == "false"
  })
}

test "a removed operator is logged out, and the admin can't be removed" {
  with_server(() => {
    admin = log_in("admin")
    ann = add_operator(admin, "ann")
    admin_id = admin.get("/operators").text_at("operators.0.id")
    expect ann.client.delete("/operators/{admin_id}").status() == 403
    expect admin.delete("/operators/{admin_id}").status() == 403
    expect admin.delete("/operators/{ann.id}").status() == 204
    expect ann.client.get("/operators").status() == 401
    expect admin.get("/operators").int_at("operators.size") == 1
  })
}

test "an operator replaces the password that the admin chose" {
  with_server(() => {
    ann = add_operator(log_in("admin"), "ann")
    change = `{"password":"ann password","new_password":"known only to ann"}`
    expect ann.client.post("/password", change).status() == 204
    login = `{"name":"ann@example.com","password":`
    expect anonymous().post("/login", login + `"ann password"}`).status() == 401
    expect anonymous().post("/login", login + `"known only to ann"}`).status() == 200
  })
}

import server/scenarios { anonymous, kill, start }
import ./scenes { log_in, with_server }

with scenarios

test "the admin is added once, and only an operator sees the list" {
  with_server(() => {
    admin = log_in("admin")
    kill()
    start([])
    expect admin.get("/operators").int_at("operators.size") == 1
    expect admin.get("/operators").text_at("operators.0.email") == "admin@example.com"
    expect anonymous().get("/operators").status() == 401

    expect admin.post("/logout", "").status() == 204
    expect admin.get("/operators").status() == 401
  })
}

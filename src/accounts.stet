// Logging in and out. Nobody signs up: an admin adds each operator.
import json { Json }
import server/account
import server/http { Anyone, NoLimit, Request, Response, SignedIn }
import server/members
import server/saved_state
import server/verbs { Verbs }
import ./state { database }

pub fn add_routes(edit router: http.Router<Text>) {
  router.write("POST /logout", log_out)
  router.with(members.slow, group => group.write("POST /password", change_password))
}

pub fn add_login_route(edit router: http.Router<Text>) {
  // Anyone may call it, so it's given none of the tables.
  claim never uses saved_state.Database.read
  claim never uses saved_state.Database.state
  claim never uses saved_state.Database.watch
  claim never uses saved_state.Database.write
  claim never uses saved_state.Database.change

  router.with(members.slow, group => group.write("POST /login", log_in))
}

// server/members limits guesses itself.
fn log_in(_: Anyone<NoLimit>, request: Request) -> Response {
  members.log_in_by_name(request, database)
}

fn log_out(caller: SignedIn<Text>, request: Request) -> Response {
  members.log_out(request, caller, database)
}

data PasswordChange is Json { password: account.Password, new_password: account.Password }

fn change_password(caller: SignedIn<Text>, request: Request, change: PasswordChange) -> Response {
  members.new_password(request, caller, change.password, change.new_password, database, (_, _) => {
    http.empty(204)
  })
}

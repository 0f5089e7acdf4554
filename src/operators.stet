// The routes for the people who watch the tunnels.
import error
import json { Json }
import settings
import smtp
import system
import server/http { Created, Reply, Request, Response, SignedIn, Staff }
import server/members
import server/saved_state { Tx }
import server/verbs { Verbs }
import ./duty
import ./roster
import ./state { Operator, admin_role, database }

// For a change that may edit every tunnel's alert. The limits on tunnels and operators bound it.
const every_tunnel = http.Options { cpu: 10s, memory: system.no_limit }

pub fn add_routes(edit router: http.Router<Text>) {
  router.read("GET /operators", list)
  router.with(members.slow, group => group.write("POST /operators", add))
  router.with(every_tunnel, group => {
    group.write("PUT /operators/:id/duty", set_duty)
    group.write("DELETE /operators/:id", remove)
  })
}

// The setting ADMIN_EMAIL at this start, which main gives to the routes.
pub data NamedAdmin { email: Text? }

// Adds the admin whom the settings name, unless an earlier start did.
pub fn add_admin() {
  members.add_admin_from_env_with("ADMIN_EMAIL", "ADMIN_PASSWORD", database, (draft, admin) => {
    roster.enroll(edit draft.state, admin.id, new_operator(admin.name))
  })
}

// The check is the mailer's own, so that every operator can be sent an alert.
fn new_operator(email: Str) -> Operator {
  error.check(smtp.Address.parse(email) is not none, "that isn't an email address", "bad_email")
  Operator { email }
}

data OperatorReply is Json { id: Text, email: Text, on_duty: Bool }
data OperatorsReply is Json { operators: List<OperatorReply> }

fn reply_for(id: Str, operator: Operator) -> OperatorReply {
  OperatorReply { id, email: operator.email, on_duty: operator.is_on_duty }
}

fn list(_: SignedIn<Text>, request: Request) -> OperatorsReply {
  database.read(request, state => {
    rows = state.operators.all().to_list()
    OperatorsReply { operators: rows.map(((id, operator)) => reply_for(id, operator)) }
  })
}

data NewOperator is Json { email: Text, password: Text }

fn add(admin: Staff<Text>, request: Request, new: NewOperator) -> Response {
  operator = new_operator(new.email)
  hash = members.hash_password(new.password, database)
  database.write(request, admin, (state, tx) => {
    member = members.add_account(edit tx, operator.email, hash, database)
    roster.enroll(edit state, member.id, operator)
    Created(reply_for(member.id, operator)).respond()
  })
}

data Duty is Json { on_duty: Bool }

fn set_duty(caller: SignedIn<Text>, request: Request, id: Str, wanted: Duty) -> Response {
  if wanted.on_duty { duty.raise_overdue_alerts() }
  database.write(request, caller, (state, tx) => {
    if id != tx.user_id and tx.role < admin_role { fail error.forbidden() }
    var operator = error.found(state.operators.get(id))
    comes_on_duty = wanted.on_duty and not operator.is_on_duty
    operator.is_on_duty = wanted.on_duty
    if comes_on_duty {
      duty.come_on_duty(edit state, edit tx, id)
    } else {
      state.operators.put(id, operator)
    }

    http.json_of(200, reply_for(id, operator))
  })
}

// An admin's own permission covers no admin, so only the named one can remove another.
fn remove(admin: Staff<Text>, request: Request, id: Str) -> Response {
  database.write(request, admin, (state, tx) => {
    if not state.operators.has(id) { fail error.not_found() }
    permission = if id != tx.user_id and is_named_admin(tx) {
      members.allowed_by_app()
    } else {
      members.as_staff(admin)
    }

    members.remove_account(edit tx, id, permission, database)
    roster.withdraw(edit state, edit tx, id)
    http.empty(204)
  })
}

fn is_named_admin(tx: Tx) -> Bool {
  email = settings.Given<NamedAdmin>.get().email else return false
  tx.members.by_name(email)?.id == tx.user_id
}

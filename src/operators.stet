// The routes for the people who watch the tunnels.
import json { Json }
import server/http { Request, SignedIn }
import server/members
import server/verbs { Verbs }
import ./state { Operator, database }

pub fn add_routes(edit router: http.Router<Text>) { router.read("GET /operators", list) }

// Adds the admin whom the settings name, unless an earlier start did.
pub fn add_admin() {
  members.add_admin_from_env_with("ADMIN_EMAIL", "ADMIN_PASSWORD", database, (draft, admin) => {
    draft.state.operators.insert(admin.id, Operator { email: admin.name })
  })
}

data OperatorReply is Json { id: Text, email: Text, on_duty: Bool }
data OperatorsReply is Json { operators: List<OperatorReply> }

fn reply_for(id: Str, operator: Operator) -> OperatorReply {
  OperatorReply { id, email: operator.email, on_duty: operator.is_on_duty }
}

fn list(_: SignedIn<Text>, request: Request) -> OperatorsReply {
  database.read(request, state => {
    rows = state.operators.all().to_list()
    OperatorsReply { operators: rows.map(((id, operator)) => reply_for(id, operator)) }
  })
}

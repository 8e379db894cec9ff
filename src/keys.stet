// The routes by which an admin gives out keys.
import codec
import error
import json { Json }
import server/auth
import server/http { Request, Response }
import server/verbs { Verbs }
import ./access { Admin }
import ./role { Name, Role }
import ./state { database, Key }

pub fn add_routes(edit router: http.Router<Text>) { router.write("POST /keys", issue) }

data NewKey is Json { role: Role, name: Name }
data KeyView is Json { id: Text, role: Role, name: Text }

fn issue(admin: Admin, request: Request, new: NewKey) -> Response {
  // An admin who held a key could outlast their removal from the setting.
  error.check(new.role != :admin, "admins are listed in ADMIN_TOKENS")
  token = auth.new_token()
  database.write(request, admin.caller, (state, tx) => {
    id = tx.new_id()
    state.keys.insert(id, Key { role: new.role, name: new.name, hash: codec.hex(token.hash) })
    http.json_of(201, KeyView { id, role: new.role, name: new.name }).with_token("token", token)
  })
}

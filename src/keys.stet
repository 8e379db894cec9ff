// The routes by which an admin gives out keys and takes them back.
import codec
import error
import json { Json }
import server/auth
import server/http { Request, Response }
import server/verbs { Verbs }
import ./access { Admin }
import ./paging { Listing }
import ./role { KeyRole, Name, Role }
import ./state { database, Key }
import ./turns

pub fn add_routes(edit router: http.Router<Text>) {
  router.write("POST /keys", issue)
  router.read("GET /keys", list)
  router.write("DELETE /keys/:id", revoke)
}

data NewKey is Json { role: KeyRole, name: Name }
data KeyView is Json { id: Text, role: Role, name: Text }

fn issue(admin: Admin, request: Request, new: NewKey) -> Response {
  token = auth.new_token()
  turns.write(request, admin.caller, (state, tx) => {
    id = tx.new_id()
    state.keys.insert(id, Key { role: new.role, name: new.name, hash: codec.hex(token.hash) })
    http.json_of(201, KeyView { id, role: new.role, name: new.name }).with_token("token", token)
  })
}

fn list(_: Admin, request: Request, wanted: paging.Wanted) -> Listing<KeyView> {
  database.read(request, state => {
    page = state.keys.all().page(wanted.from, wanted.limit, (id, key) => {
      KeyView { id, role: key.role, name: key.name }
    })

    paging.listing(page)
  })
}

fn revoke(admin: Admin, request: Request, id: Str) -> Response {
  turns.write(request, admin.caller, (state, _) => {
    if not state.keys.has(id) { fail error.not_found() }
    state.keys.remove(id)
    http.empty(204)
  })
}

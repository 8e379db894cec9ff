// Who may do what. A handler's first parameter is one of the callers here.
import codec
import error
import server/auth
import server/config
import server/http { SignedIn }
import server/verbs { NoDatabase }
import ./role { Role }
import ./state { database }

// Admins' tokens come from a setting, and everyone else has a key that an admin issued.
pub fn sign_in(admins: config.Tokens, request: http.SignInRequest) -> auth.SignIn<Text> {
  if auth.verify_token(request.bearer(), admins) is some(proof) {
    return auth.by_proof(proof, Role.admin.code)
  }

  auth.by_hash(request.bearer(), hash => {
    (_, key) = database.state().keys.find(it => it.hash, codec.hex(hash)) else return :unknown
    :found(key.role.caller_id(key.name), key.role.code)
  })
}

fn require_role(caller: SignedIn<Text>, allowed: [Role]) {
  if not allowed.any(role => role.code == caller.role) { fail error.forbidden(code: "wrong_role") }
}

pub check Admin { pub caller: SignedIn<Text> }

pub Admin is verbs.Caller<Text> {
  checks = ["admin"]
  fn admit(take by: SignedIn<Text>, _: (), edit _tx: NoDatabase) -> Admin {
    require_role(by, [:admin])
    Admin { caller: by }
  }
}

pub check Hydrographer { pub caller: SignedIn<Text>, pub readonly name: Text }

pub Hydrographer is verbs.Caller<Text> {
  checks = ["hydrographer"]
  fn admit(take by: SignedIn<Text>, _: (), edit _tx: NoDatabase) -> Hydrographer {
    require_role(by, [:hydrographer])
    Hydrographer { name: Role.hydrographer.name_in(by.id), caller: by }
  }
}

pub check Station { pub caller: SignedIn<Text>, pub readonly name: Text }

pub Station is verbs.Caller<Text> {
  checks = ["station"]
  fn admit(take by: SignedIn<Text>, _: (), edit _tx: NoDatabase) -> Station {
    require_role(by, [:station])
    Station { name: Role.station.name_in(by.id), caller: by }
  }
}

pub check Boat { pub caller: SignedIn<Text>, pub readonly name: Text }

pub Boat is verbs.Caller<Text> {
  checks = ["boat"]
  fn admit(take by: SignedIn<Text>, _: (), edit _tx: NoDatabase) -> Boat {
    require_role(by, [:boat])
    Boat { name: Role.boat.name_in(by.id), caller: by }
  }
}

// Those who may look at single soundings.
pub check Office {}

pub Office is verbs.Caller<Text> {
  checks = ["hydrographer or chart_maker"]
  fn admit(take by: SignedIn<Text>, _: (), edit _tx: NoDatabase) -> Office {
    require_role(by, [:hydrographer, :chart_maker])
    Office {}
  }
}

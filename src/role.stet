// The kinds of caller, and their names.
import json { Json }

// Roles aren't ranked. `code` is the number by which the server library knows each one.
pub table Role | code: Int {
  chart_maker  | 1
  boat         | 2
  station      | 3
  hydrographer | 4
  admin        | 5
}

pub Role is Json

// An admin who held a key could outlast their removal from the setting.
pub type KeyRole = Role
  where it != :admin, "can't be admin, since admins are listed in ADMIN_TOKENS"

const name_characters = ascii_set_where(c => c is 'a'..='z' | '0'..='9' | '-' | '_')

// What a boat, a station or a person is called. It can go in a path as it is.
pub type Name = Text
  where 1 <= it.size <= 64 and it.bytes.all(c => name_characters.has(c)),
    "must be 1 to 64 lower-case letters, digits, hyphens or underscores"

// A boat and a station may have the same name, so a caller's id has its role too.
pub fn Role.caller_id(self, name: Str) -> Text { "{@name}:{name}" }

pub fn Role.name_in(self, caller_id: Str) -> Text {
  caller_id.strip_prefix("{@name}:") else panic("a caller's id begins with their role")
}

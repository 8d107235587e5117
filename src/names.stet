// Keeps anyone from taking a name that someone else on the team has.
import calls
import unicode
import server/members { Members }
import ./state { State, UserName }

// Names are the same if they differ only in letter case, spaces at the ends or repeated spaces.
pub fn key_of(name: Str) -> Text { unicode.name_key(unicode.words(name).join(" ")) }

// Whether anyone else under People has it. A withdrawn invitee keeps their row, but isn't a member.
pub fn is_taken(db: State, team: Members, user_id: Str, name: Str) -> Bool {
  claim result == (any id: Text {
    id != user_id
      and team.get(id) is not none
      and db.names.row(id) is some(theirs)
      and key_of(theirs) == key_of(name)
  })

  holders = db.names.all_with_key(it => it.name_key, key_of(name)).keys()
  holders.any(id => id != user_id and team.get(id) is not none)
}

pub fn give(edit db: State, team: Members, user_id: Text, name: UserName) {
  claim succeeds == not is_taken(old db, team, user_id, name)
  claim if succeeds { db.names.row(user_id) == name }

  if is_taken(db, team, user_id, name) {
    fail calls.invalid("Someone on the team already has that name.")
  }

  db.names.put(user_id, name)
}

// The first of "Admin", "Admin 2" and so on that's free.
pub fn for_new_admin(db: State, team: Members, user_id: Str) -> UserName {
  claim not is_taken(db, team, user_id, result)

  var name: UserName = "Admin", number = 1
  while is_taken(db, team, user_id, name) {
    number += 1
    name = "Admin {number}"
  }

  name
}

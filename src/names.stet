// Keeps anyone from taking a name that someone else on the team has.
import unicode
import server/members { Members }
import ./state { State }

// Names are the same if they differ only in letter case, spaces at the ends or repeated spaces.
pub fn key_of(name: Str) -> Text { unicode.name_key(unicode.words(name).join(" ")) }

// Whether anyone else under People has it. A withdrawn invitee keeps their row, but isn't a member.
pub fn is_taken(db: State, team: Members, user_id: Str, name: Str) -> Bool {
  holders = db.names.all_with_key(it => it.name_key, key_of(name)).keys()
  holders.any(id => id != user_id and team.get(id) is not none)
}

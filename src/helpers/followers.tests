// Following by mail, as NAME@example.com. With no `id`, that's for all incidents.
import server/scenarios { anonymous, checkpoint }
import ../following
import ./inbox { mailed_code }

pub fn ask_as(name: Str, id: Text? = none) {
  anonymous().send(Server.following.ask(id, "{name}@example.com"))
}

// Returns the code in the link that's mailed to them.
pub fn asked(name: Str, id: Text? = none) -> Text {
  since = checkpoint()
  ask_as(name, id)
  mailed_code("follow", name, since)
}

pub fn use_link(code: Str, zone: Text? = none) {
  anonymous().send(Server.following.confirm(code, zone))
}

pub fn follow(name: Str, id: Text? = none) { use_link(asked(name, id)) }

pub fn use_stop_link(code: Str) -> Bool { anonymous().send(Server.following.stop(code)) }

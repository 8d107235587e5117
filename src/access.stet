// Who may see and do what. Queries, mutations and mail ask here, and compare no roles themselves.
// These are decided elsewhere:
// - An export that takes `User` is only for the team, and one that takes `Staff` for managers.
// - server/members says whose account a manager may change, and `may_change` only tells the page.
// - A follower has no account, so following.stet finds their rows by the secret in a link.
// - invitations.stet works out whose invitations have lapsed.
// - rules.stet checks every change by tests of its own, so that a slip here can't change those too.
import calls
import server/backend { Staff, Tx, User }
import server/members { Member }
import server/private_rows
import ../share/incident { Incident }
import ./lemmas
import ./roles { Role }
import ./state { Handover, State }

// ## What anyone may see

// The open incidents and their ids, starting with the one whose promise falls due soonest.
pub fn open_incidents(db: State) -> List<(Text, Incident)> {
  claim is_permutation(result, db.incidents.entries().filter(row => row.1.next_due() is not none))
  claim every j in 0..result.size {
    every i in 0..j {
      result[i].1.next_due() is some(sooner)
        and result[j].1.next_due() is some(later)
        and (sooner, result[i].0) < (later, result[j].0)
    }
  }

  // The index already gives each row once, with ties in the order of their ids, but the store's
  // claims don't show that. The Map and the sort let it be proved.
  var rows = db.incidents.all_by(it => it.next_due).to_map().into_list()
  rows.sort_by(((id, incident)) => (incident.next_due() else panic("it's open"), id[..]))
  proof lemmas.has_each_once(rows, db, incident => incident.next_due() is not none)
  rows
}

pub fn closed_since(db: State, since: Moment) -> List<(Text, Incident)> {
  claim is_permutation(result, db.incidents.entries().filter(row => is_closed_since(row.1, since)))

  // As above, the Map lets it be proved that no row comes twice.
  rows = db.incidents.all_by(it => it.closed_at).from(since).to_map().into_list()
  proof lemmas.has_each_once(rows, db, incident => is_closed_since(incident, since))
  rows
}

pub spec fn is_closed_since(incident: Incident, since: Moment) -> Bool {
  incident.closed_at() is some(closed_at) and closed_at >= since
}

pub fn last_closed(db: State, count: Int) -> List<(Text, Incident)> {
  db.incidents.all_by(it => it.closed_at).reversed().limit(count).to_list()
}

pub fn incident(db: State, id: Str) -> Incident {
  db.incidents.get(id) else fail calls.not_found("There's no such incident.")
}

// ## What the team may see
// Everyone with an account is on the team, so having a User is the whole test.

pub fn owner_id(db: State, _: User, id: Str) -> Text { db.owner_of(id) }

pub fn author_ids(db: State, _: User, id: Str) -> List<Text> { db.authors.all().under(id).values() }

pub fn handovers(db: State, _: User, id: Str) -> List<Handover> {
  reader = private_rows.read_as(state.the_team)
  db.handovers.all().under(id).values().filter_map(row => copy row.read(reader))
}

// How many addresses a post on this incident will go to. With no id, it's on a new incident.
pub fn follower_count(db: State, _: User, id: Text?) -> Int {
  incident_id = id else return db.followers.all().values().count(it => it.follows_all)
  db.followers_of(incident_id).size
}

// ## What the team may do

// Any responder may post on any incident, whoever owns it. A visitor or a job has no id.
pub fn author_id(tx: Tx) -> Text {
  if tx.user_id == "" { fail calls.refusal(:signed_out) }
  tx.user_id
}

// Their own posts count as read, so any post after this many is a colleague's.
pub fn read_count(db: State, user_id: Str, id: Str) -> Int {
  db.read_counts.get((id, user_id)) else 0
}

// Only someone who can is handed an incident, or mailed about one.
pub fn can_sign_in(member: Member) -> Bool { not member.invited and not member.disabled }

// ## What managers and admins may do

// An admin is a manager too. This is the test that an export makes by taking a Staff.
pub fn is_manager(rank: Int) -> Bool { rank >= Role.manager.rank() }

// Each can change those of a lower rank, and admins can also demote or disable each other. Nobody
// can change their own account, so an admin is always left.
pub fn may_change(staff: Staff, member: Member) -> Bool {
  member.role < staff.role
    or (member.role == staff.role and staff.role >= Role.admin.rank() and member.id != staff.id)
}

pub fn check_may_invite(staff: Staff, role: Role) { check_at_least(staff, role.lowest_inviter()) }

pub fn check_may_set_roles(staff: Staff) { check_at_least(staff, :admin) }

fn check_at_least(staff: Staff, least: Role) {
  if staff.role < least.rank() { fail calls.forbidden("You aren't allowed to do that.") }
}

// The families, by name, and how long each is kept once nobody is connected to it.
import shared_state { KeyQueue, Table, Visitor }
import ./command { Name, Refused }
import ./family { ClientId, Family, Mail }

const max_kept_time = 10m
const max_kept_crossings = 1000

// `deserted_at` is the last time that it was left with nobody connected.
data Entry { family: Family, deserted_at: MonotonicTime = MonotonicTime.distant_past() }

fn Entry.has_expired(self, now: MonotonicTime) -> Bool {
  @family.is_deserted() and now - @deserted_at >= max_kept_time
}

pub type Roster {
  entries: Table<Text, Entry> = Table(),
  kept: KeyQueue<Text> = KeyQueue(),  // the deserted families, in the order that they're pushed out
}

pub fn Roster.new() -> Roster { Roster {} }

pub fn Roster.visit_tables(edit self, edit visitor: Visitor) {
  @entries.visit(edit visitor)
  @kept.visit(edit visitor)
}

pub fn Roster.at(self, family_name: Name) -> read Family { @entries.at(family_name).family }

// To change who is connected to a family, use the methods below.
pub fn Roster.at_to_edit(edit self, family_name: Name) -> edit Family {
  @entries.at_to_edit(family_name).family
}

// It founds the family if there's none of that name.
pub fn Roster.join(edit self, edit mail: Mail, client: ClientId, family_name: Name, name: Name) {
  @forget_if_expired(family_name)
  edit entry = @entries.get_or_insert(family_name, Entry { family: Family(family_name) })

  // allow(slow-guard): it checks that the client has no seat, and a family has five at most.
  entry.family.join(edit mail, client, name)
}

// Returns the client that had this place.
pub fn Roster.rejoin(
  edit self,
  edit mail: Mail,
  client: ClientId,
  family_name: Name,
  key: Str,
) -> ClientId? {
  @forget_if_expired(family_name)
  edit entry = @entries.get_to_edit(family_name)
    else fail Refused { reason: "there's no such family" }

  // allow(slow-guard): it checks that the client has no seat, and a family has five at most.
  replaced = entry.family.rejoin(edit mail, client, key)
  @kept.remove(family_name)
  replaced
}

pub fn Roster.leave(edit self, edit mail: Mail, client: ClientId, family_name: Name) {
  edit family = @at_to_edit(family_name)
  family.leave(edit mail, client)
  if family.is_deserted() { @keep_or_forget(family_name) }
}

pub fn Roster.lose_connection(edit self, edit mail: Mail, client: ClientId, family_name: Name) {
  edit family = @at_to_edit(family_name)
  family.lose_connection(edit mail, client)
  if family.is_deserted() { @keep_or_forget(family_name) }
}

// Once nobody is connected to a family, only a crossing is worth keeping.
fn Roster.keep_or_forget(edit self, family_name: Name) {
  if not @at(family_name).has_set_out() { return @forget(family_name) }

  @entries.at_to_edit(family_name).deserted_at = Clock.monotonic()
  @kept.push_back(family_name)
  if @kept.size() > max_kept_crossings and @kept.first() is some(oldest) { @forget(oldest) }
}

// No timer is needed, since only joining or rejoining can reach a deserted family.
fn Roster.forget_if_expired(edit self, family_name: Name) {
  entry = @entries.get(family_name) else return
  if entry.has_expired(Clock.monotonic()) { @forget(family_name) }
}

fn Roster.forget(edit self, family_name: Str) {
  @entries.remove(family_name)
  @kept.remove(family_name)
}

// The friends who play together, and what each of them is told.
import ./command { Name, Refused }

const max_members = 5

pub data ClientId { number: Int }
pub data Letter { to: ClientId, text: Text }

// What a command has to tell the players, in order.
pub type Mail = List<Letter>

data Member { name: Name, client: ClientId }

pub type Family { members: List<Member> = [] }

pub fn Family.new() -> Family { Family {} }

pub fn Family.is_deserted(self) -> Bool { @members.is_empty() }

pub fn Family.join(edit self, edit mail: Mail, client: ClientId, name: Name) {
  if @members.size >= max_members { fail Refused { reason: "that family is full" } }
  if @members.any(member => member.name == name) {
    fail Refused { reason: "that family already has a gibbon called {name}" }
  }

  @members.push(Member { name, client })
  @announce(edit mail, "{name} joins. {@roll_call()}")
}

pub fn Family.leave(edit self, edit mail: Mail, client: ClientId) {
  member = @members.remove(@seat_of(client))
  @announce(edit mail, "{member.name} leaves. {@roll_call()}")
}

fn Family.seat_of(self, client: ClientId) -> Int {
  @members.find_where(member => member.client == client) else panic("the client is a member")
}

fn Family.names(self) -> List<Text> { @members.map(member => member.name) }

fn Family.roll_call(self) -> Text { "The family: {@names().join(", ")}." }

fn Family.announce(self, edit mail: Mail, text: Str) {
  for member in @members { mail.push(Letter { to: member.client, text }) }
}

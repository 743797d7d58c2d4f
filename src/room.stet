// One table: who is at it, and what each of them is told.

// Stands for one connection, and is never used for another.
pub type ClientId = distinct Int

// Lines for one client, without the last line break.
pub data Message { to: ClientId, text: Text }

type Member { name: Text, client: ClientId? }

pub type Room { code: Text, host: Member }

pub fn open(code: Str, client: ClientId, name: Str, edit mail: List<Message>) -> Room {
  mail.push(Message { to: client, text: "You are hosting table {code}." })
  Room { code, host: Member { name, client } }
}

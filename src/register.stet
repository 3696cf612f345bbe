// The stored data, and the rules that every change to it has to follow.
import server/saved_state
import server/store
import ./names { Recipient }
import ./refusal { Refusal }

const max_recipients = 1_000

pub data Holdings {}

pub type Register { pub readonly recipients: store.Table<Recipient, Holdings> = store.Table() }

pub Register is store.Tables

pub const database = saved_state.Database<Register>.new()

pub fn Register.new() -> Register { Register {} }

pub Register is saved_state.Stored {
  fn rules(_before: Register, _after: Register, edit _tx: saved_state.Tx) {}
}

pub fn Register.add_recipient(edit self, recipient: Recipient) {
  if @recipients.has(recipient) { fail Refusal(:exists, "{recipient} is already a recipient") }
  if @recipients.size() >= max_recipients {
    fail Refusal(:limit, "the register has room for {max_recipients} recipients")
  }

  @recipients.insert(recipient, Holdings {})
}

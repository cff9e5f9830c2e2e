// What the server saves, and the rules that it follows. Rows are held in memory, and each change is
// synced to a log on disk before the reply is sent.
import server/members
import server/private_rows { Private }
import server/saved_state
import server/store
import ./household { Contact, Household, HouseholdIndexes }
import ./roles { Role }
import ./rules

// A form shows the message that follows each `where`.
pub type UserName = Text
  where not it.is_blank() and it.char_count() <= 100, "Enter a name of up to 100 characters."

pub type State {
  // By user id. Show these to others, and not email addresses.
  pub names: store.Table<Text, UserName> = store.Table(),
  pub households: store.Table<Text, Household, store.InMemory, HouseholdIndexes> = store.Table(),
  pub contacts: store.Table<Text, Private<Contact>> = store.Table(),  // by household id
}

pub State is store.Tables

pub const database = saved_state.Database<State>.new()

// Users sign in with an email address that they've shown is theirs. Their session is in a cookie.
pub const store_options: saved_state.Options = saved_state.Options {
  members: members.Options {
    token_transport: :cookie,
    names: :confirmed_emails,
    // So that an admin who leaves can be removed by another. Any admin can then demote or disable
    // the rest, so say that in your README.
    top_role: Role.admin.rank(),
  },
}

pub State is saved_state.Stored {
  keeps_members = true
  keeps_jobs = true
  staff_role = Role.staff.rank()  // The lowest rank for an export that takes `Staff`.

  // If a change breaks one of these, nothing is saved. state.tests breaks each on purpose.
  fn rules(before: State, after: State, edit tx: saved_state.Tx) {
    // A new table won't compile until it's listed here, as a reminder to give it a rule.
    State { names: _, households: _, contacts: _ } = after

    own_names = rules.names_are_their_owners(before, after, tx)
    tx.guard_rule("only staff can set someone else's name", own_names)

    own_households = rules.households_are_their_keepers(before, after, tx)
    tx.guard_rule("only its keeper can change a household", own_households)
  }
}

// For an id that came from a saved row, and not from a caller.
pub fn State.household(self, id: Str) -> Household {
  @households.get(id) else panic("a saved row names a household that doesn't exist")
}

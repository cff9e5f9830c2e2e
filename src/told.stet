// What a household has been mailed about one of a circle's dates, as it's saved. Its key is the
// circle's id, the household's and the date. It outlasts their leaving, since they may come back.
import time { TimeOfDay }

pub data Plan { starts_at: TimeOfDay, host_id: Text }

// What a mail says of a date.
pub type Word = on(Plan) | off

pub data Told {
  last_word: Word? = none,     // in a mail to their own address
  is_in_doubt: Bool = false,   // A later mail may have arrived, though the relay never said so.
  was_reminded: Bool = false,  // by the reminder that every member gets

  // The starting time that they have, from the host's reminder until they're told that they don't
  // host. That may have been by way of the leader.
  hosts_at: TimeOfDay? = none,
}

// The starting time, if this says that the household hosts.
pub fn Word.hosts_at(self, id: Str) -> TimeOfDay? {
  if self is :on(plan) and plan.host_id == id { plan.starts_at } else { none }
}

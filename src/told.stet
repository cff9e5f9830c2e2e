// What a household has been mailed about one of a circle's dates, as it's saved. Its key is the
// circle's id, the household's and the date.
import time { TimeOfDay }

pub data Plan { starts_at: TimeOfDay, host_id: Text }

pub data Told {
  was_reminded: Bool = false,  // by the reminder that every member gets
  hosts_at: TimeOfDay? = none,  // the starting time that the host's reminder gave
}

// Tells the office when mail isn't getting through.
import server/backend { Now, Staff }
import server/jobs
import server/store
import ./letters { Letters }
import ./outbox
import ./reminders { Reminders }
import ./state { database }

// How many mails have been failing for over an hour.
export query failing(_: Staff, now: Now) -> Int {
  last_mail_at = database.state().last_mail_at
  store.read_state(database.jobs(), all => {
    count_in(all, Letters {}, now, last_mail_at) + count_in(all, Reminders {}, now, last_mail_at)
  })
}

fn count_in<Q: jobs.Queue>(all: jobs.Snapshot, queue: Q, now: Moment, last_mail_at: Moment) -> Int {
  all.stuck(queue, most: all.count(queue) + all.count_given_up(queue)).count(job => {
    // Giving up doesn't show that the relay works again, but a later mail does.
    if job.is_given_up { return last_mail_at < job.added_at + outbox.time_to_try }
    now - job.added_at > 1h
  })
}

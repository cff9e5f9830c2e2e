// Finds the members who are due a digest, puts it into words and sends it. A job names only the
// household, so what it sends is what's due at that try.
import time { Date }
import zone { LocalTime }
import server/jobs
import server/saved_state { Tx }
import ./digest { Digest, Item }
import ./fit
import ./mail_wording
import ./outbox { Mail }
import ./state { database, State }

pub data Reminders {}

pub Reminders is jobs.Queue { name = "reminders" }

// ## Finding what's due

// Runs until the server stops.
pub fn find_all() { jobs.every(database, "find reminders", 5m, sweep) }

fn sweep(edit db: State, edit tx: Tx) {
  clock = db.clock(tx.now)
  for circle in db.circles.all().values() {
    for id in circle.members { add_if_due(db, edit tx, id, clock) }
  }

  forget_what_is_over(edit db, clock.date)
}

fn add_if_due(db: State, edit tx: Tx, id: Text, clock: LocalTime) {
  if digest.due_to(db, id, clock) is not none and Reminders {}.count_for(tx, id) == 0 {
    Reminders {}.add(edit tx, id, id)
  }
}

// A row stays for two more days, since another time zone could bring its date back.
fn forget_what_is_over(edit db: State, today: Date) {
  for key in db.told.all().keys() {
    if time.days_between(key.2, today) > 2 { db.told.remove(key) }
  }

  for key in db.request_mailed_on.all().keys() {
    if not db.requests.has(key) { db.request_mailed_on.remove(key) }
  }
}

// ## What a digest says

pub fn write(db: State, due: Digest) -> Mail {
  circle_name = db.circle(due.circle_id).profile.name
  is_host = due.items.any(it => it.is_hosts_reminder)
  Mail {
    account_id: due.account_id,
    circle_name,
    subject: if is_host { "Your turn to host" } else { "A reminder" },
    paragraphs: ["News of {circle_name}:"] + due.items.map(it => paragraph(db, due, it)),
  }
}

fn paragraph(db: State, due: Digest, item: Item) -> Text {
  host = db.household(item.plan.host_id)
  var sentences: List<Text> = [
    "{host.name} hosts.",
    "It starts at {mail_wording.time_of_day(item.plan.starts_at)}.",
  ]

  if item.plan.host_id == due.reader_id { sentences.push("It's your turn to host.") }
  if item.is_hosts_reminder {
    guests = fit.headcount(db.homes(db.circle(due.circle_id))) - host.people
    sentences.push("Expect {guests.with_noun("guest", "guests")}.")
  }

  "{mail_wording.both_calendars(item.date)}\n{sentences.join(" ")}"
}

// ## Sending

// Runs until the server stops. A job is never given up, since it ends when nothing is due.
pub fn send_all() {
  options = jobs.Options { ..outbox.retries, give_up: :not_ever }
  Reminders {}.run(database, :exact, send, record, options: options)
}

fn send(job: jobs.Job<Text>) -> Digest? {
  (due, mail) = try write_now(job.value)
  outbox.send(mail, () => write_now(job.value)?.0 == due)
  due
}

fn write_now(id: Text) -> (Digest, Mail)? {
  db = database.state()
  due = try digest.due_to(db, id, db.clock(Clock.now()))
  mail = write(db, due)
  (due, mail)
}

fn record(edit db: State, edit _tx: Tx, _id: Text, sent: Digest?) {
  if sent is some(due) { due.record(edit db) }
}

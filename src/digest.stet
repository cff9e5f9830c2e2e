// The reminders that are due to a member, which go in one mail. They're worked out from the circle
// and from what the member has been told, so none is saved before it has gone.
import time { Date }
import zone { LocalTime }
import ./circle { Circle }
import ./state { State }
import ./told { Plan, Told }

const hosts_days_ahead = 21
const members_days_ahead = 3
const reminders_hour = 9

// What there is to say of one date.
pub data Item {
  date: Date,
  plan: Plan,
  is_members_reminder: Bool,
  is_hosts_reminder: Bool,
}

fn Item.is_due(self) -> Bool { @is_members_reminder or @is_hosts_reminder }

// `reader_id` is a household's. The items are in the order of their dates.
pub data Digest { circle_id: Text, reader_id: Text, account_id: Text, items: List<Item> }

pub fn due_to(db: State, reader_id: Text, clock: LocalTime) -> Digest? {
  account_id = try db.account_to_mail(reader_id)
  (circle_id, saved) = try db.circle_of(reader_id)
  reader = Reader { id: reader_id, circle_id, circle: saved.as_of(clock), clock }
  near = reader.circle.dates.filter(date => is_within(hosts_days_ahead, date, clock))
  items = near.filter_map(date => reader.item(db, date)).filter(it => it.is_due())
  if items.is_empty() { return none }
  Digest { circle_id, reader_id, account_id, items }
}

// `circle` has only the gatherings that are still to come.
data Reader { id: Text, circle_id: Text, circle: Circle, clock: LocalTime }

fn Reader.item(self, db: State, date: Date) -> Item? {
  host_id = @circle.rotation.host(try @circle.dates.find(date))
  told = db.told.get((@circle_id, @id, date)) else Told {}
  Item {
    date,
    plan: Plan { starts_at: @circle.profile.starts_at, host_id },
    is_members_reminder: not told.was_reminded and is_within(members_days_ahead, date, @clock),
    is_hosts_reminder: host_id == @id and told.hosts_at is none,
  }
}

// Whether 09:00 has come on the day that's this many before the date.
fn is_within(days: Int, date: Date, clock: LocalTime) -> Bool {
  days_left = time.days_between(clock.date, date)
  days_left < days or (days_left == days and clock.time.hour >= reminders_hour)
}

// Call this once the mail has gone.
pub fn Digest.record(self, edit db: State) {
  for item in @items {
    key = (@circle_id, @reader_id, item.date)
    var told = db.told.get(key) else Told {}
    if item.is_members_reminder { told.was_reminded = true }
    if item.is_hosts_reminder { told.hosts_at = item.plan.starts_at }
    db.told.put(key, told)
  }
}

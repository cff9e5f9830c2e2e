// The reminders and corrections that are due to a member, which go in one mail. They're the
// difference between the circle and what the member has been told. So no change has to ask for a
// correction, and one that's undone leaves nothing to send.
import time { Date }
import zone { LocalTime }
import ./circle { Circle }
import ./state { State }
import ./told { Plan, Told, Word }

const hosts_days_ahead = 21
const members_days_ahead = 3
const reminders_hour = 9

// What there is to say of one date.
pub data Item {
  date: Date,
  word: Word,
  corrects: Word?,
  is_members_reminder: Bool,
  is_hosts_reminder: Bool,
  is_next: Bool,  // whether it's the circle's next gathering
}

fn Item.is_due(self) -> Bool {
  @corrects is not none or @is_members_reminder or @is_hosts_reminder
}

// `reader_id` is a household's. The items are in the order of their dates.
pub data Digest { circle_id: Text, reader_id: Text, account_id: Text, items: List<Item> }

pub fn due_to(db: State, reader_id: Text, clock: LocalTime) -> Digest? {
  account_id = try db.account_to_mail(reader_id)
  (circle_id, saved) = try db.circle_of(reader_id)
  reader = Reader { id: reader_id, circle_id, circle: saved.as_of(clock), clock }
  known = reader.dates(db).filter_map(date => reader.item(db, date))
  is_one_off = known.any(it => it.is_due() and it.word is :off)
  items = known.filter(it => it.is_due() or (it.is_next and is_one_off))
  if items.is_empty() { return none }
  Digest { circle_id, reader_id, account_id, items }
}

// `circle` has only the gatherings that are still to come.
data Reader { id: Text, circle_id: Text, circle: Circle, clock: LocalTime }

// Each date that there could be something to say of.
fn Reader.dates(self, db: State) -> List<Date> {
  var dates = Set.of(@circle.dates.filter(date => is_within(hosts_days_ahead, date, @clock)))
  if @circle.dates.first() is some(next) { dates.add(next) }
  for key in db.told.all().under((@circle_id, @id)).keys() { dates.add(key.2) }

  dates.keys().sorted()
}

// Returns none once it's too late to say anything of the date.
fn Reader.word_on(self, date: Date) -> Word? {
  if @circle.dates.find(date) is some(turn) {
    return :on(Plan { starts_at: @circle.profile.starts_at, host_id: @circle.rotation.host(turn) })
  }

  if date < @clock.date or @circle.held_on(date) is not none { none } else { :off }
}

fn Reader.item(self, db: State, date: Date) -> Item? {
  word = try @word_on(date)
  told = db.told.get((@circle_id, @id, date)) else Told {}
  Item {
    date,
    word,
    corrects: if told.last_word != word { told.last_word } else { none },
    is_members_reminder: word is :on(_)
      and not told.was_reminded
      and is_within(members_days_ahead, date, @clock),
    is_hosts_reminder: word.hosts_at(@id) is not none
      and told.hosts_at is none
      and is_within(hosts_days_ahead, date, @clock),
    is_next: @circle.dates.first() == date,
  }
}

// Whether 09:00 has come on the day that's this many before the date.
fn is_within(days: Int, date: Date, clock: LocalTime) -> Bool {
  days_left = time.days_between(clock.date, date)
  days_left < days or (days_left == days and clock.time.hour >= reminders_hour)
}

// Call this once the mail has gone.
pub fn Digest.record(self, edit db: State) {
  for item in @items {
    key = (@circle_id, @reader_id, item.date)
    var told = db.told.get(key) else Told {}
    told.last_word = item.word
    if item.is_members_reminder { told.was_reminded = true }
    if item.is_hosts_reminder or told.hosts_at is not none {
      told.hosts_at = item.word.hosts_at(@reader_id)
    }

    db.told.put(key, told)
  }
}

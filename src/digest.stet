// The reminders and corrections that are due to a member, which go in one mail. They're the
// difference between the circle and what the member has been told. So no change has to ask for a
// correction, and one that's undone leaves nothing to send.
import time { Date }
import zone { LocalTime }
import ./brief
import ./circle { Circle }
import ./state { State }
import ./told { Plan, Told, Word }

const hosts_days_ahead = 21
const members_days_ahead = 3
const reminders_hour = 9

// What there is to say of one date.
pub data Item {
  date: Date,
  word: Word,
  corrects: Word?,
  is_in_doubt: Bool,
  is_members_reminder: Bool,
  is_hosts_reminder: Bool,
  is_next: Bool,  // whether it's the circle's next gathering

  // The households whose host's reminder this is, or corrects. The reader passes on another's.
  for_hosts: List<Text>,
}

pub fn Item.is_due(self) -> Bool {
  @corrects is not none or @is_in_doubt or @is_members_reminder or not @for_hosts.is_empty()
}

// `reader_id` is a household's. The items are in the order of their dates.
pub data Digest { circle_id: Text, reader_id: Text, account_id: Text, items: List<Item> }

pub fn due_to(db: State, reader_id: Text, clock: LocalTime) -> Digest? {
  // It's only for a member who isn't disabled and wants it, and what it says of each date is true.
  claim if result is some(due) {
    due.reader_id == reader_id and brief.may_remind(db, due.account_id, reader_id, due.circle_id)
  }

  claim if result is some(due) and db.circles.row(due.circle_id) is some(circle) {
    due.items.all(it => brief.is_true_word(it.word, it.date, circle, clock))
  }

  // Such a member isn't left with the wrong date, time or host.
  claim every account: Text {
    every circle: Text {
      every date: Date {
        if brief.may_remind(db, account, reader_id, circle)
            and brief.is_misinformed(db, circle, reader_id, date, clock) {
          result is some(due) and due.items.any(it => it.date == date)
        }
      }
    }
  }

  account_id = try db.account_to_mail(reader_id)
  if db.reminders_off.has(account_id) { return none }
  (circle_id, saved) = try db.circle_of(reader_id)
  var hears_for: List<Text> = [reader_id]
  if reader_id == saved.leader_id {
    hears_for.append(saved.members.filter(id => db.account_to_mail(id) is none))
  }

  reader = Reader { id: reader_id, hears_for, circle_id, circle: saved.as_of(clock), clock }
  known = reader.dates(db).filter_map(date => reader.item(db, date))
  prove known.all(it => brief.is_true_word(it.word, it.date, saved, clock))
  prove every date: Date {
    if brief.is_misinformed(db, circle_id, reader_id, date, clock) {
      reader.dates(db).has(date)
        and reader.item(db, date) is some(it)
        and it.is_due()
        and known.has(it)
    }
  }

  is_one_off = known.any(it => it.is_due() and it.word is :off)
  items = known.filter(it => it.is_due() or (it.is_next and is_one_off))
  if items.is_empty() { return none }
  Digest { circle_id, reader_id, account_id, items }
}

data Reader {
  id: Text,
  hears_for: List<Text>,  // the households whose host's reminders come to this one
  circle_id: Text,
  circle: Circle,  // This has only the gatherings that are still to come.
  clock: LocalTime,
}

// Each date that there could be something to say of.
fn Reader.dates(self, db: State) -> List<Date> {
  claim every date: Date {
    if @hears_for.has(@id) and db.told.row((@circle_id, @id, date)) is not none { result.has(date) }
  }

  next = @circle.dates.first()
  near = @circle.dates.filter(date => date == next or is_within(hosts_days_ahead, date, @clock))
  mailed = @hears_for.flat_map(id => dates_told(db, @circle_id, id))
  Set.of(near + mailed).keys().sorted()
}

fn dates_told(db: State, circle_id: Text, id: Text) -> List<Date> {
  claim every date: Date {
    if db.told.row((circle_id, id, date)) is not none { result.has(date) }
  }

  keys = db.told.all().under((circle_id, id)).keys()
  prove every date: Date {
    if db.told.row((circle_id, id, date)) is not none { keys.has((circle_id, id, date)) }
  }

  keys.map(key => key.2)
}

// Returns none once it's too late to say anything of the date.
fn Reader.word_on(self, date: Date) -> Word? {
  claim every saved: Circle {
    if @circle == saved.as_of(@clock) {
      match result {
        some(word) => brief.is_true_word(word, date, saved, @clock)
        none => brief.is_over(saved, date, @clock)
      }
    }
  }

  if @circle.dates.find(date) is some(turn) {
    return :on(Plan { starts_at: @circle.profile.starts_at, host_id: @circle.rotation.host(turn) })
  }

  if @circle.stage_of(date, @clock) is :over { none } else { :off }
}

fn Reader.item(self, db: State, date: Date) -> Item? {
  claim result?.word == @word_on(date)
  claim if result is some(it) {
    it.date == date
      and if db.told.row((@circle_id, @id, date))?.last_word is some(earlier) {
        earlier == it.word or it.corrects is not none
      }
  }

  word = try @word_on(date)
  told = db.told_of(@circle_id, @id, date)
  var corrects = if told.last_word != word { told.last_word } else { none }
  var for_hosts = List<Text>(), is_hosts_reminder = false
  for id in @hears_for {
    known = db.told_of(@circle_id, id, date).hosts_at
    if known == word.hosts_at(id) { continue }
    if known is some(starts_at) {
      if corrects is none { corrects = :on(Plan { starts_at, host_id: id }) }
    } else {
      if not is_within(hosts_days_ahead, date, @clock) { continue }
      is_hosts_reminder = true
    }

    for_hosts.push(id)
  }

  is_members_reminder =
    word is :on(_) and not told.was_reminded and is_within(members_days_ahead, date, @clock)
  is_next = @circle.dates.first() == date
  Item {
    date,
    word,
    corrects,
    is_in_doubt: told.is_in_doubt,
    is_members_reminder,
    is_hosts_reminder,
    is_next,
    for_hosts,
  }
}

// Whether 09:00 has come on the day that's this many before the date.
fn is_within(days: Int, date: Date, clock: LocalTime) -> Bool {
  days_left = time.days_between(clock.date, date)
  days_left < days or (days_left == days and clock.time.hour >= reminders_hour)
}

// Call this just before the relay has the mail, and again with false if it's refused. If the server
// stops in between, each date is mailed again, even if the news has been undone by then.
pub fn Digest.set_may_have_gone(self, edit db: State, may_have_gone: Bool) {
  for item in @items {
    var told = db.told_of(@circle_id, @reader_id, item.date)
    told.is_in_doubt = may_have_gone or item.is_in_doubt
    db.told.put((@circle_id, @reader_id, item.date), told)
  }
}

// Call this once the mail has gone.
pub fn Digest.record(self, edit db: State) {
  for item in @items {
    told = db.told_of(@circle_id, @reader_id, item.date)
    was_reminded = told.was_reminded or item.is_members_reminder
    db.told.put((@circle_id, @reader_id, item.date), Told {
      ..told,
      last_word: item.word,
      is_in_doubt: false,
      was_reminded,
    })

    for id in item.for_hosts {
      hosts_at = item.word.hosts_at(id)
      db.told.put((@circle_id, id, item.date), Told {
        ..db.told_of(@circle_id, id, item.date),
        hosts_at,
      })
    }
  }
}

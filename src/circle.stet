// A circle, as it's saved.
part older_circle, proofs/circle

import time { Date }
import zone { LocalTime }
import server/store
import ../share/ethiopian { Patron }
import ./brief
import ./household { Neighborhood }
import ./rotation { Rotation, Settled }

pub type CircleName = Text
  where not it.is_blank() and it.char_count() <= 60, "Enter a name of up to 60 characters."

pub type About = Text where it.char_count() <= 500, "Keep this to 500 characters."

// What the whole parish may know of a circle.
pub data Profile {
  name: CircleName,
  patron: Patron,
  neighborhood: Neighborhood,
  starts_at: time.TimeOfDay,
  about: About,
  is_open: Bool = true,
}

pub data Held { date: Date, host_id: Text }

// Each id here is a household's. A member who isn't in the rotation is excused from hosting.
//
// The dates are in order, and the first is the rotation's turn 0. Nothing is saved when one begins,
// so call `as_of` before you use its dates or its turns.
pub data Circle {
  profile: Profile,
  leader_id: Text,
  members: List<Text>,
  rotation: Rotation,
  dates: List<Date> = [],

  // The gatherings that were counted off lately. Members see each until its midnight, which a new
  // time zone could put off. A date that's neither here nor in `dates` is called off.
  held: List<Held> = [],
}

pub data CircleIndexes { member: store.Index<Text> }

pub CircleIndexes is store.Indexes<Text, Circle> {
  // The key is unique, so the store won't let a household be in two circles.
  fn add_keys(edit self, _id: Text, circle: Circle) {
    claim every id: Text {
      @member.has(id) == ((old @member).has(id) or circle.members.has(id))
    }

    for id in circle.members { @member.add_unique(id) }
  }
}

// ## Gatherings that have begun
// Each public method here takes the clock, and is right whether or not `as_of` was called first.

// Counts off the gatherings that have begun.
pub fn Circle.as_of(self, clock: LocalTime) -> Circle {
  claim result
    == Circle { ..self, rotation: result.rotation, dates: result.dates, held: result.held }
  claim result.dates == brief.coming_dates(self, clock) and brief.has_none_begun(result, clock)
  claim every id: Text { result.is_host(id) == @is_host(id) }
  claim every turn: Size {
    result.rotation.host(turn) == brief.coming_host(self, clock, turn)
  }

  // A gathering that has begun is still known, with its host, whatever zone the office sets next.
  claim every date: Date {
    brief.is_past_everywhere(date, clock)
      or host_among(result.held, date) == brief.held_by(self, date, clock)
  }

  claim result.newcomers_turn(clock) == brief.newcomers_turn(self, clock)
  claim if @is_sound() { result.is_sound() }

  begun = @dates.count(date => @start_has_come(date, clock))
  Circle {
    ..self,
    rotation: @rotation.after(begun),
    dates: @dates.filter(date => not @start_has_come(date, clock)),
    held: @held_lately(clock),
  }
}

pub type Stage =
  | ahead     // A gathering on that date hasn't begun, or could still be added.
  | too_late  // It's today and has no gathering, but the circle's starting time has come.
  | over      // It has passed, or its gathering has begun.

pub fn Circle.stage_of(self, date: Date, clock: LocalTime) -> Stage {
  claim (result is :over) == (date < clock.date or brief.held_by(self, date, clock) is not none)
  claim if result is :ahead { not brief.has_begun(self, date, clock) }

  // One that was counted off stays over, whatever the starting time or the zone has become.
  if date < clock.date or host_among(@held, date) is not none { return :over }
  if not @start_has_come(date, clock) { return :ahead }
  if @dates.has(date) { :over } else { :too_late }
}

// The gatherings that have begun and that members still see, in order. Each is shown until its
// midnight, as long as its host is a member.
pub fn Circle.still_shown(self, clock: LocalTime) -> List<Held> {
  claim result.all_distinct(it => it.date)
  claim result.all(it => it.host_id == brief.held_by(self, it.date, clock))
  claim every date: Date {
    result.any(it => it.date == date)
      == (clock.date <= date and brief.held_by(self, date, clock) is some(id) and @members.has(id))
  }

  held = @held_lately(clock)
  @dates_to_show(held, clock.date)
    .map(date => Held { date, host_id: host_among(held, date) else panic("it was held") })
}

fn Circle.dates_to_show(self, held: [Held], today: Date) -> List<Date> {
  claim result.all_distinct(date => date)
  claim every date: Date {
    result.has(date) == (today <= date and host_among(held, date) is some(id) and @members.has(id))
  }

  dates = held
    .map(it => it.date)
    .filter(date => today <= date and host_among(held, date) is some(id) and @members.has(id))

  // No route can hold a date twice, since one that's over can't be added again. But no rule on the
  // saved rows says so, and the first claim is about any rows at all. That's what the Set is for.
  Set.of(dates).keys().sorted()
}

// No two time zones are more than 26 hours apart, so a new one can turn the date back by two days.
// What's known of a date has to be kept until this is true.
pub fn is_past_in_every_zone(date: Date, today: Date) -> Bool { time.days_between(date, today) > 2 }

fn Circle.start_has_come(self, date: Date, clock: LocalTime) -> Bool {
  (date, @profile.starts_at) <= (clock.date, clock.time)
}

fn Circle.held_lately(self, clock: LocalTime) -> List<Held> {
  claim every date: Date {
    brief.is_past_everywhere(date, clock)
      or result.first_where(it => it.date == date)?.host_id == brief.held_by(self, date, clock)
  }

  begun = @dates
    .filter(date => @start_has_come(date, clock) and not is_past_in_every_zone(date, clock.date))
    .filter_map(date => Held { date, host_id: @rotation.host(try @dates.find(date)) })

  begun + @held.filter(it => not is_past_in_every_zone(it.date, clock.date))
}

fn host_among(held: [Held], date: Date) -> Text? {
  held.first_where(it => it.date == date)?.host_id
}

// ## Hosts and turns
// These take the first of the dates as the next gathering, so they're for what `as_of` returns.
// `has_end_moved` is the exception, since it compares two clocks.

pub fn Circle.is_host(self, id: Str) -> Bool { @rotation.order.has(id) }

// The next three are settled, and today's gathering isn't one of the three.
fn Circle.settled_turns(self, clock: LocalTime) -> Settled {
  if @dates.has(clock.date) { 4 } else { 3 }
}

// The first turn that a household would get if it began to host now.
pub fn Circle.newcomers_turn(self, clock: LocalTime) -> Int {
  @rotation.newcomers_turn(@settled_turns(clock))
}

// Whether `then` was before the start of that day's gathering, and a newcomer at the end would now
// get another turn. Once a gathering has begun, its host has another turn to come first.
pub fn Circle.has_end_moved(self, then: LocalTime, clock: LocalTime) -> Bool {
  (earlier, later) = (@as_of(then), @as_of(clock))
  begun_since = earlier.dates.size - later.dates.size
  earlier.dates.has(then.date)
    and earlier.newcomers_turn(then) != begun_since + later.newcomers_turn(clock)
}

pub fn Circle.with_host(self, id: Text, clock: LocalTime) -> Circle {
  claim if @is_sound() and @members.has(id) and not @is_host(id) { result.is_sound() }

  Circle { ..self, rotation: @rotation.with_host(id, @settled_turns(clock)) }
}

pub fn Circle.with_member(self, id: Text, clock: LocalTime, is_host: Bool = true) -> Circle {
  claim result == Circle { ..self, members: result.members, rotation: result.rotation }
  claim result.members == @members + [id]
  claim every host: Text {
    result.is_host(host) == (@is_host(host) or (is_host and host == id))
  }

  claim every turn in 0..@newcomers_turn(clock) {
    result.rotation.host(turn) == @rotation.host(turn)
  }

  claim if is_host { result.rotation.host(@newcomers_turn(clock)) == id }
  claim if @is_sound() and not @members.has(id) { result.is_sound() }
  claim if is_host and @is_sound() and not @members.has(id) {
    @rotation.keeps_order_of(result.rotation, id)
      and result.rotation.next_turn_of(id) == @newcomers_turn(clock)
  }

  larger = Circle { ..self, members: @members + [id] }
  if is_host { larger.with_host(id, clock) } else { larger }
}

// The first turn that a household would get if it were welcomed now, to follow this host.
pub fn Circle.followers_turn(self, host: Str, clock: LocalTime) -> Int {
  @rotation.followers_turn(host, @settled_turns(clock))
}

pub fn Circle.with_follower(self, id: Text, host: Text, clock: LocalTime) -> Circle {
  require @is_host(host)
  claim result == Circle { ..self, members: result.members, rotation: result.rotation }
  claim result.members == @members + [id]
  claim every other: Text { result.is_host(other) == (@is_host(other) or other == id) }
  claim every turn in 0..@settled_turns(clock) {
    result.rotation.host(turn) == @rotation.host(turn)
  }

  claim if @is_sound() and not @members.has(id) {
    result.is_sound()
      and result.rotation.follows(id, host, @settled_turns(clock))
      and @rotation.keeps_order_of(result.rotation, id)
      and result.rotation.next_turn_of(id) == @followers_turn(host, clock)
  }

  rotation = @rotation.with_follower(id, host, @settled_turns(clock))
  Circle { ..self, members: @members + [id], rotation }
}

pub fn Circle.with_order(self, order: List<Text>) -> Circle {
  proved require is_permutation(order, @rotation.order)
  claim result == Circle { ..self, rotation: Rotation { order } }
  claim if @is_sound() { result.is_sound() }

  proof permutation_distinct(order, @rotation.order, id => id)
  Circle { ..self, rotation: Rotation { order } }
}

// Nobody is made to stay, so if the last host goes, the leader hosts.
pub fn Circle.without_member(self, id: Str) -> Circle {
  claim every member: Text {
    result.members.has(member) == (@members.has(member) and member != id)
  }

  claim if @is_sound() and id != @leader_id { result.is_sound() }
  claim if @is_sound() { result.rotation.keeps_order_of(@rotation, id) }

  rotation = @rotation.without_host(id) else Rotation { order: [@leader_id] }
  Circle { ..self, members: @members.filter(member => member != id), rotation }
}

pub type When = on(Date) | around(Date) | unscheduled

// For sorting, with the unscheduled last.
pub fn When.day_number(self) -> Int {
  match self {
    :on(date) | :around(date) => date.day_number()
    :unscheduled => Int.max_value()
  }
}

// `gatherings_before` counts from the next one.
pub data Turn { gatherings_before: Int, when: When }

pub fn Circle.turn(self, number: Int) -> Turn {
  Turn { gatherings_before: number, when: @time_of(number) }
}

fn Circle.time_of(self, turn: Int) -> When {
  if @dates.get(turn) is some(date) { return :on(date) }
  last = @dates.last() else return :unscheduled
  :around(last.plus_months(turn - @dates.size + 1) else return :unscheduled)
}

// ## A sound circle

// Its leader and hosts are among its members, nobody is listed twice, and its dates are in order.
pub spec fn Circle.is_sound(self) -> Bool {
  @members.has(@leader_id)
    and @members.all_distinct(id => id)
    and @rotation.is_sound()
    and (every host in @rotation.order { @members.has(host) })
    and are_ascending(@dates)
}

pub spec fn are_ascending(dates: [Date]) -> Bool {
  every later in 0..dates.size {
    every earlier in 0..later { dates[earlier] < dates[later] }
  }
}

pub fn Circle.is_well_formed(self) -> Bool {
  claim result == @is_sound()

  Rotation { lead_in, order } = @rotation
  @members.has(@leader_id)
    and order.all(id => @members.has(id))
    and lead_in.all(id => order.has(id))
    and Set.of(@members).size == @members.size
    and Set.of(order).size == order.size
    and Set.of(@dates).size == @dates.size
    and @dates == @dates.sorted()
}

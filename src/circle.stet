// A circle, as it's saved.
part proofs/circle

import time { Date }
import server/store
import ../share/ethiopian { Patron }
import ./brief
import ./household { Neighborhood }
import ./rotation { Rotation, Settled }

pub type CircleName = Text
  where not it.is_blank() and it.char_count() <= 60, "Enter a name of up to 60 characters."

pub type About = Text where it.char_count() <= 500, "Keep this to 500 characters."

// What the whole parish may know of a circle.
pub data Profile {
  name: CircleName,
  patron: Patron,
  neighborhood: Neighborhood,
  starts_at: time.TimeOfDay,
  about: About,
  is_open: Bool = true,
}

// Each id here is a household's. A member who isn't in the rotation is excused from hosting.
//
// The dates are in order, and the first is the rotation's turn 0. Nothing is saved when one passes,
// so call `as_of` before you show or change a circle.
pub data Circle {
  profile: Profile,
  leader_id: Text,
  members: List<Text>,
  rotation: Rotation,
  dates: List<Date> = [],
}

pub data CircleIndexes { member: store.Index<Text> }

pub CircleIndexes is store.Indexes<Text, Circle> {
  // The key is unique, so the store won't let a household be in two circles.
  fn add_keys(edit self, _id: Text, circle: Circle) {
    claim every id: Text {
      @member.has(id) == ((old @member).has(id) or circle.members.has(id))
    }

    for id in circle.members { @member.add_unique(id) }
  }
}

// Leaves out the gatherings that have passed. Today's is still to come.
pub fn Circle.as_of(self, today: Date) -> Circle {
  claim result == Circle { ..self, rotation: result.rotation, dates: result.dates }
  claim result.dates == brief.coming_dates(self, today)
  claim every id: Text { result.is_host(id) == @is_host(id) }
  claim every turn: Size {
    result.rotation.host(turn) == brief.coming_host(self, today, turn)
  }

  claim result.newcomers_turn(today) == brief.newcomers_turn(self, today)
  claim if @is_sound() { result.is_sound() }

  passed = @dates.count(date => date < today)
  Circle {
    ..self,
    rotation: @rotation.after(passed),
    dates: @dates.filter(date => not (date < today)),
  }
}

pub fn Circle.is_host(self, id: Str) -> Bool { @rotation.order.has(id) }

// The next three are settled. Today's gathering may be over already, so it isn't one of the three.
fn Circle.settled_turns(self, today: Date) -> Settled {
  if @dates.has(today) { 4 } else { 3 }
}

// The first turn that a household would get if it began to host today.
pub fn Circle.newcomers_turn(self, today: Date) -> Int {
  @rotation.newcomers_turn(@settled_turns(today))
}

pub fn Circle.with_host(self, id: Text, today: Date) -> Circle {
  Circle { ..self, rotation: @rotation.with_host(id, @settled_turns(today)) }
}

pub fn Circle.with_member(self, id: Text, today: Date, is_host: Bool = true) -> Circle {
  claim result == Circle { ..self, members: result.members, rotation: result.rotation }
  claim result.members == @members + [id]
  claim every host: Text {
    result.is_host(host) == (@is_host(host) or (is_host and host == id))
  }

  claim every turn in 0..@newcomers_turn(today) {
    result.rotation.host(turn) == @rotation.host(turn)
  }

  claim if is_host { result.rotation.host(@newcomers_turn(today)) == id }
  claim if @is_sound() and not @members.has(id) { result.is_sound() }

  larger = Circle { ..self, members: @members + [id] }
  if is_host { larger.with_host(id, today) } else { larger }
}

pub fn Circle.with_order(self, order: List<Text>) -> Circle {
  proved require is_permutation(order, @rotation.order)
  claim result == Circle { ..self, rotation: Rotation { order } }
  claim if @is_sound() { result.is_sound() }

  proof permutation_distinct(order, @rotation.order, id => id)
  Circle { ..self, rotation: Rotation { order } }
}

// Nobody is made to stay, so if the last host goes, the leader hosts.
pub fn Circle.without_member(self, id: Str) -> Circle {
  claim every member: Text {
    result.members.has(member) == (@members.has(member) and member != id)
  }

  claim if @is_sound() and id != @leader_id { result.is_sound() }
  claim if @is_sound() { result.rotation.keeps_order_of(@rotation, id) }

  rotation = @rotation.without_host(id) else Rotation { order: [@leader_id] }
  Circle { ..self, members: @members.filter(member => member != id), rotation }
}

pub type When = on(Date) | around(Date) | unscheduled

// For sorting, with the unscheduled last.
pub fn When.day_number(self) -> Int {
  match self {
    :on(date) | :around(date) => date.day_number()
    :unscheduled => Int.max_value()
  }
}

// `gatherings_before` counts from the next one.
pub data Turn { gatherings_before: Int, when: When }

pub fn Circle.turn(self, number: Int) -> Turn {
  Turn { gatherings_before: number, when: @time_of(number) }
}

fn Circle.time_of(self, turn: Int) -> When {
  if @dates.get(turn) is some(date) { return :on(date) }
  last = @dates.last() else return :unscheduled
  :around(last.plus_months(turn - @dates.size + 1) else return :unscheduled)
}

// Its leader and hosts are among its members, nobody is listed twice, and its dates are in order.
pub spec fn Circle.is_sound(self) -> Bool {
  @members.has(@leader_id)
    and @members.all_distinct(id => id)
    and @rotation.is_sound()
    and (every host in @rotation.order { @members.has(host) })
    and are_ascending(@dates)
}

pub spec fn are_ascending(dates: [Date]) -> Bool {
  every later in 0..dates.size {
    every earlier in 0..later { dates[earlier] < dates[later] }
  }
}

pub fn Circle.is_well_formed(self) -> Bool {
  claim result == @is_sound()

  Rotation { lead_in, order } = @rotation
  @members.has(@leader_id)
    and order.all(id => @members.has(id))
    and lead_in.all(id => order.has(id))
    and Set.of(@members).size == @members.size
    and Set.of(order).size == order.size
    and Set.of(@dates).size == @dates.size
    and @dates == @dates.sorted()
}

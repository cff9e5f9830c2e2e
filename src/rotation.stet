// Whose turn it is to host. Turn 0 is the next gathering, turn 1 the one after it, and so on.
part proofs/rotation

// How many of the coming hosts have been promised their turns, and are already preparing.
pub type Settled = Int where 3 <= it <= 4

// The households in `lead_in` host first, once each, and then `order` goes round forever. A lead-in
// holds settled turns that don't fit the rounds, since a newcomer would have come among them.
pub data Rotation { lead_in: List<Text> = [], order: List<Text> } where @order.size > 0

// Each host is in the order once, and the lead-in has only hosts.
pub spec fn Rotation.is_sound(self) -> Bool {
  @order.all_distinct(id => id) and every id in @lead_in { @order.has(id) }
}

pub fn Rotation.host(self, turn: Int) -> Text {
  require turn >= 0

  if turn < @lead_in.size { @lead_in[turn] } else { @order[(turn - @lead_in.size) % @order.size] }
}

// Returns none for a household that doesn't host.
pub fn Rotation.next_turn_of(self, id: Str) -> Int? {
  claim if result is some(next) {
    @host(next) == id and every turn in 0..next { @host(turn) != id }
  } else {
    every turn: Size { @host(turn) != id }
  }

  if @lead_in.find(id) is some(turn) { return turn }
  @lead_in.size + try @order.find(id)
}

pub fn Rotation.hosts_by_next_turn(self) -> List<Text> {
  claim is_permutation(result, @order)

  @order.sorted_by(id => @next_turn_of(id) else panic("each host has a turn"))
}

// The first turn that a household would get if it were added now.
pub fn Rotation.newcomers_turn(self, settled: Settled) -> Int {
  max(@lead_in.size + @order.size, settled)
}

pub fn Rotation.with_host(self, id: Text, settled: Settled) -> Rotation {
  // No turn before the newcomer's changes, and the settled ones are all among those.
  claim every turn in 0..@newcomers_turn(settled) { result.host(turn) == @host(turn) }

  // The newcomer gets the turn that they were shown, and nobody is dropped from the order.
  claim result.host(@newcomers_turn(settled)) == id
  claim every host: Text { result.order.has(host) == (@order.has(host) or host == id) }

  // That turn is their first, and every present host has one before it.
  claim if @next_turn_of(id) is none { result.next_turn_of(id) == @newcomers_turn(settled) }
  claim every host in @order {
    result.next_turn_of(host) is some(turn) and turn < @newcomers_turn(settled)
  }

  claim if @is_sound() and not @order.has(id) { result.is_sound() }
  claim if @is_sound() and not @order.has(id) { @keeps_order_of(result, id) }

  // The newcomer ends a round, and the turns before that round are the lead-in.
  start = @newcomers_turn(settled) - @order.size
  same = Rotation {
    lead_in: List.filled_by(start, turn => @host(turn)),
    order: @after(start).order,
  }

  spec without = same
  larger = Rotation { ..same, order: same.order + [id] }
  prove if @is_sound() and not @order.has(id) { @keeps_order_of(larger, id) } by {
    joining_keeps_order(self, without, larger, larger, id)
  }

  larger
}

// The first turn that a household would get if it were added now, to follow this host.
pub fn Rotation.followers_turn(self, host: Str, settled: Settled) -> Int {
  require @order.has(host)
  claim result >= settled and @host(result - 1) == host
  claim every turn in settled..result { @host(turn - 1) != host }

  settled + (@after(settled - 1).next_turn_of(host) else panic("each host has a turn"))
}

// The newcomer comes after each of the host's turns, unless that would change a settled one.
pub fn Rotation.with_follower(self, id: Text, host: Text, settled: Settled) -> Rotation {
  require @order.has(host)
  spec is_new = @is_sound() and not @order.has(id)

  claim every turn in 0..settled { result.host(turn) == @host(turn) }
  claim every other: Text {
    result.order.has(other) == (@order.has(other) or other == id)
  }

  claim if is_new { result.is_sound() }

  // The newcomer has just the turns after the host's, and the others keep their sequence.
  claim if is_new { result.follows(id, host, settled) }
  claim if is_new { @keeps_order_of(result, id) }
  claim if is_new { result.next_turn_of(id) == @followers_turn(host, settled) }

  kept = List.filled_by(settled - 1, turn => @host(turn))
  rest = @after(settled - 1)
  larger = Rotation {
    lead_in: kept[..] + inserted(rest.lead_in, id, host),
    order: inserted(rest.order, id, host),
  }

  short = larger.shortened()
  prove if is_new { @keeps_order_of(short, id) } by {
    joining_keeps_order(self, Rotation { ..rest, lead_in: kept + rest.lead_in }, larger, short, id)
  }

  prove if is_new { larger.follows(id, host, settled) } by {
    pairs_make_rounds(larger, kept, inserted(rest.lead_in, id, host), id, host)
  }

  prove if is_new { short.next_turn_of(id) == @followers_turn(host, settled) } by {
    first_turn_is_foreseen(self, short, id, host, settled)
  }

  short
}

// Whether this household's turns are just those after the host's, apart from any settled ones.
pub spec fn Rotation.follows(self, id: Text, host: Text, settled: Int) -> Bool {
  every turn: Size {
    (@host(turn) == id) == (turn >= settled and turn > 0 and @host(turn - 1) == host)
  }
}

fn inserted(hosts: [Text], id: Text, after: Text) -> List<Text> {
  claim result.first() == hosts.first()
  claim every other: Text {
    result.has(other) == (hosts.has(other) or (other == id and hosts.has(after)))
  }

  claim if not hosts.has(id) { others(result, id) == hosts }
  claim if not hosts.has(id) and id != after { are_paired(result, id, after) }
  claim if not hosts.has(id) and hosts.all_distinct(it => it) { result.all_distinct(it => it) }

  var all = List<Text>()
  for done, host in hosts {
    invariant all.first() == hosts[..done].first()
    invariant every other: Text {
      all.has(other) == (hosts[..done].has(other) or (other == id and hosts[..done].has(after)))
    }

    invariant if not hosts.has(id) { others(all, id) == hosts[..done] }
    invariant if not hosts.has(id) and id != after { are_paired(all, id, after) }
    invariant if not hosts.has(id) and hosts.all_distinct(it => it) { all.all_distinct(it => it) }

    all.push(host)
    if host == after { all.push(id) }
  }

  all
}

// The same turns, with no more lead-in than they need. A newcomer at the end waits for all of it.
fn Rotation.shortened(self) -> Rotation {
  claim every turn: Size { result.host(turn) == @host(turn) }
  claim is_permutation(result.order, @order)
  claim if @is_sound() { result.is_sound() }

  var short = self
  last = short.order.size - 1
  while short.lead_in.last() == short.order[last] {
    invariant every turn: Size { short.host(turn) == @host(turn) }
    invariant is_permutation(short.order, @order)
    invariant if @is_sound() { short.is_sound() }

    _ = short.lead_in.pop()
    short.order = short.order[last..] + short.order[..last]
  }

  short
}

// How many of the first `count` gatherings this household hosts.
pub spec fn Rotation.turns_of(self, id: Str, count: Size) -> Int {
  claim 0 <= result <= count

  if count == 0 { 0 } else { @turns_of(id, count - 1) + Int(@host(count - 1) == id) }
}

// Whether each turn of the others has just moved up, by the turns that this household freed.
pub spec fn Rotation.keeps_order_of(self, earlier: Rotation, id: Str) -> Bool {
  every turn: Size {
    earlier.host(turn) == id or @host(turn - earlier.turns_of(id, turn)) == earlier.host(turn)
  }
}

// Returns none if nobody would be left to host.
pub fn Rotation.without_host(self, id: Str) -> Rotation? {
  claim (result is none) == every host in @order { host == id }
  claim if result is some(rest) { rest.next_turn_of(id) is none }
  claim if result is some(rest) {
    every host: Text { rest.order.has(host) == (@order.has(host) and host != id) }
  }

  claim if @is_sound() and result is some(rest) { rest.is_sound() }

  claim if result is some(rest) { rest.keeps_order_of(self, id) }

  order = @order.filter(host => host != id)
  if order.is_empty() { return none }
  remaining = Rotation { lead_in: @lead_in.filter(host => host != id), order }
  prove every turn: Size {
    @host(turn) == id or remaining.host(turn - @turns_of(id, turn)) == @host(turn)
  } by {
    others_keep_their_order(self, remaining, id, turn)
  }

  remaining.shortened()
}

// The rotation once `count` gatherings have been held.
pub fn Rotation.after(self, count: Size) -> Rotation {
  // Time passing never changes who hosts a gathering that's still to come.
  claim every turn: Size { result.host(turn) == @host(count + turn) }
  claim is_permutation(result.order, @order)
  claim if @is_sound() { result.is_sound() }

  if count <= @lead_in.size {
    return Rotation { lead_in: @lead_in[count..], order: @order }
  }

  start = (count - @lead_in.size) % @order.size
  Rotation { order: @order[start..] + @order[..start] }
}

// Why the other hosts keep their order when one goes. Each of their turns is either in the lead-in
// or at some place in a round, and it has the matching place in the shorter rotation.
part of rotation

spec fn others(hosts: [Text], id: Str) -> [Text] { hosts.filter(host => host != id) }

proof fn others_keep_their_order(all: Rotation, rest: Rotation, id: Str, turn: Size) {
  require rest.lead_in == others(all.lead_in, id), rest.order == others(all.order, id)
  claim all.host(turn) == id or rest.host(turn - all.turns_of(id, turn)) == all.host(turn)

  if turn < all.lead_in.size {
    others_in_lead_in(all, id, turn)
    place_among_others(all.lead_in, id, turn)
  } else {
    rounds = (turn - all.lead_in.size) / all.order.size
    at = (turn - all.lead_in.size) % all.order.size
    others_in_rounds(all, id, turn, rounds, at)
    place_among_others(all.order, id, at)
    if all.order[at] != id {
      host_in_round(rest, turn - all.turns_of(id, turn), rounds, others(all.order[..at], id).size)
    }
  }
}

proof fn place_among_others(hosts: [Text], id: Str, at: Int) {
  require 0 <= at < hosts.size
  claim others(hosts[..at + 1], id).size == others(hosts[..at], id).size + Int(hosts[at] != id)
  claim hosts[at] == id or others(hosts, id).get(others(hosts[..at], id).size) == hosts[at]

  filter_join(hosts[..at], [hosts[at]], host => host != id)
  filter_join(hosts[..at + 1], hosts[at + 1..], host => host != id)
}

proof fn host_in_round(rotation: Rotation, turn: Size, rounds: Int, at: Int) {
  require rounds >= 0, 0 <= at < rotation.order.size
  require turn == rotation.lead_in.size + rounds * rotation.order.size + at
  claim rotation.host(turn) == rotation.order[at]
}

proof fn others_in_lead_in(all: Rotation, id: Str, turn: Size) {
  require turn <= all.lead_in.size
  claim turn - all.turns_of(id, turn) == others(all.lead_in[..turn], id).size

  if turn > 0 {
    others_in_lead_in(all, id, turn - 1)
    place_among_others(all.lead_in, id, turn - 1)
  }
}

proof fn others_in_rounds(all: Rotation, id: Str, turn: Size, rounds: Int, at: Int) {
  require rounds >= 0, 0 <= at <= all.order.size
  require turn == all.lead_in.size + rounds * all.order.size + at
  claim turn - all.turns_of(id, turn)
    == others(all.lead_in, id).size
      + rounds * others(all.order, id).size
      + others(all.order[..at], id).size
  decreases turn + rounds

  if at > 0 {
    others_in_rounds(all, id, turn - 1, rounds, at - 1)
    host_in_round(all, turn - 1, rounds, at - 1)
    place_among_others(all.order, id, at - 1)
  } else if rounds > 0 {
    others_in_rounds(all, id, turn, rounds - 1, all.order.size)
  } else {
    others_in_lead_in(all, id, turn)
  }
}

// ## When a newcomer joins

// `same` has the old turns, and `larger` is that with the newcomer put in. `later` has its turns.
proof fn joining_keeps_order(
  earlier: Rotation,
  same: Rotation,
  larger: Rotation,
  later: Rotation,
  id: Text,
) {
  require same.lead_in == others(larger.lead_in, id), same.order == others(larger.order, id)
  require every turn: Size { same.host(turn) == earlier.host(turn) }
  require every turn: Size { later.host(turn) == larger.host(turn) }
  claim earlier.keeps_order_of(later, id)

  prove every turn: Size {
    later.host(turn) == id or earlier.host(turn - later.turns_of(id, turn)) == later.host(turn)
  } by {
    others_keep_their_order(larger, same, id, turn)
    same_turns_count_alike(larger, later, id, turn)
  }
}

proof fn same_turns_count_alike(a: Rotation, b: Rotation, id: Text, count: Size) {
  require every turn: Size { a.host(turn) == b.host(turn) }
  claim a.turns_of(id, count) == b.turns_of(id, count)

  if count > 0 { same_turns_count_alike(a, b, id, count - 1) }
}

// Whether the newcomer is in this list just after each place that the host is, and nowhere else.
spec fn are_paired(hosts: [Text], id: Text, host: Text) -> Bool {
  hosts.last() != host
    and every at in 0..hosts.size { (hosts[at] == id) == (at > 0 and hosts[at - 1] == host) }
}

proof fn pairs_make_rounds(all: Rotation, kept: [Text], repeats: [Text], id: Text, host: Text) {
  require all.lead_in == kept + repeats, not kept.has(id)
  require are_paired(repeats, id, host), are_paired(all.order, id, host)
  claim all.follows(id, host, kept.size + 1)
}

proof fn first_turn_is_foreseen(
  earlier: Rotation,
  later: Rotation,
  id: Text,
  host: Text,
  settled: Settled,
) {
  require earlier.order.has(host)
  require earlier.keeps_order_of(later, id), later.follows(id, host, settled)
  claim later.next_turn_of(id) == earlier.followers_turn(host, settled)

  first = earlier.followers_turn(host, settled)
  prove every turn in 0..first {
    later.host(turn) == earlier.host(turn) and later.host(turn) != id
  } by {
    nothing_moves_before(earlier, later, id, host, settled, turn)
  }

  prove later.host(first) == id
}

proof fn nothing_moves_before(
  earlier: Rotation,
  later: Rotation,
  id: Text,
  host: Text,
  settled: Settled,
  turn: Size,
) {
  require earlier.keeps_order_of(later, id), later.follows(id, host, settled)
  require every other in settled..=turn { earlier.host(other - 1) != host }
  claim later.turns_of(id, turn) == 0
    and later.host(turn) != id
    and later.host(turn) == earlier.host(turn)

  if turn > 0 {
    nothing_moves_before(earlier, later, id, host, settled, turn - 1)
  }
}

// Why the other hosts keep their order when one goes. Each of their turns is either in the lead-in
// or at some place in a round, and it has the matching place in the shorter rotation.
part of rotation

spec fn others(hosts: [Text], id: Str) -> [Text] { hosts.filter(host => host != id) }

proof fn others_keep_their_order(all: Rotation, rest: Rotation, id: Str, turn: Size) {
  require rest.lead_in == others(all.lead_in, id), rest.order == others(all.order, id)
  claim all.host(turn) == id or rest.host(turn - all.turns_of(id, turn)) == all.host(turn)

  if turn < all.lead_in.size {
    others_in_lead_in(all, id, turn)
    place_among_others(all.lead_in, id, turn)
  } else {
    rounds = (turn - all.lead_in.size) / all.order.size
    at = (turn - all.lead_in.size) % all.order.size
    others_in_rounds(all, id, turn, rounds, at)
    place_among_others(all.order, id, at)
    if all.order[at] != id {
      host_in_round(rest, turn - all.turns_of(id, turn), rounds, others(all.order[..at], id).size)
    }
  }
}

proof fn place_among_others(hosts: [Text], id: Str, at: Int) {
  require 0 <= at < hosts.size
  claim others(hosts[..at + 1], id).size == others(hosts[..at], id).size + Int(hosts[at] != id)
  claim hosts[at] == id or others(hosts, id).get(others(hosts[..at], id).size) == hosts[at]

  filter_join(hosts[..at], [hosts[at]], host => host != id)
  filter_join(hosts[..at + 1], hosts[at + 1..], host => host != id)
}

proof fn host_in_round(rotation: Rotation, turn: Size, rounds: Int, at: Int) {
  require rounds >= 0, 0 <= at < rotation.order.size
  require turn == rotation.lead_in.size + rounds * rotation.order.size + at
  claim rotation.host(turn) == rotation.order[at]
}

proof fn others_in_lead_in(all: Rotation, id: Str, turn: Size) {
  require turn <= all.lead_in.size
  claim turn - all.turns_of(id, turn) == others(all.lead_in[..turn], id).size

  if turn > 0 {
    others_in_lead_in(all, id, turn - 1)
    place_among_others(all.lead_in, id, turn - 1)
  }
}

proof fn others_in_rounds(all: Rotation, id: Str, turn: Size, rounds: Int, at: Int) {
  require rounds >= 0, 0 <= at <= all.order.size
  require turn == all.lead_in.size + rounds * all.order.size + at
  claim turn - all.turns_of(id, turn)
    == others(all.lead_in, id).size
      + rounds * others(all.order, id).size
      + others(all.order[..at], id).size
  decreases turn + rounds

  if at > 0 {
    others_in_rounds(all, id, turn - 1, rounds, at - 1)
    host_in_round(all, turn - 1, rounds, at - 1)
    place_among_others(all.order, id, at - 1)
  } else if rounds > 0 {
    others_in_rounds(all, id, turn, rounds - 1, all.order.size)
  } else {
    others_in_lead_in(all, id, turn)
  }
}

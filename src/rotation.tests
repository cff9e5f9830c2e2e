// Each household here is one letter.
fn rotation_of(letters: Str) -> Rotation {
  var order = List<Text>()
  for letter in letters.chars { order.push("{letter}") }
  Rotation { order }
}

fn hosts(rotation: Rotation, count: Size) -> Text {
  List.filled_by(count, turn => rotation.host(turn)).join("")
}

test "a newcomer hosts once everyone else has" {
  expect hosts(rotation_of("ABCD").with_host("N", 3), 10) == "ABCDNABCDN"
  expect hosts(rotation_of("ABC").with_host("N", 3), 8) == "ABCNABCN"
}

test "a circle of one or two keeps its next three hosts, and then takes even turns" {
  expect hosts(rotation_of("AB").with_host("N", 3), 10) == "ABANBANBAN"
  expect hosts(rotation_of("A").with_host("N", 3), 8) == "AAANANAN"
  expect hosts(rotation_of("A").with_host("N", 3).with_host("M", 3), 8) == "AAANMANM"
}

test "with four turns settled, a circle of up to three repeats, and a larger one doesn't" {
  expect hosts(rotation_of("A").with_host("N", 4), 8) == "AAAANANA"
  expect hosts(rotation_of("AB").with_host("N", 4), 8) == "ABABNABN"
  expect hosts(rotation_of("ABC").with_host("N", 4), 9) == "ABCANBCAN"
  expect hosts(rotation_of("ABCD").with_host("N", 4), 10) == "ABCDNABCDN"
}

test "a newcomer who joins partway through a round waits for a whole one" {
  expect hosts(rotation_of("ABCD").after(3).with_host("N", 3), 6) == "DABCND"
  expect hosts(rotation_of("A").with_host("N", 3).after(3).with_host("M", 3), 7) == "NANMANM"
}

test "the order goes on through many gatherings" {
  expect hosts(rotation_of("AB").with_host("N", 3).after(1_000), 3) == "BAN"
}

test "a household's next turn is its first, even in the lead-in" {
  rotation = rotation_of("AB").with_host("N", 3)
  expect rotation.next_turn_of("A") == 0 and rotation.next_turn_of("B") == 1
  expect rotation.next_turn_of("N") == 3 and rotation.next_turn_of("Z") is none
}

test "a host who goes has no more turns, but the last one can't go" {
  expect rotation_of("AB").with_host("N", 3).without_host("A") is some(rest)
    and hosts(rest, 4) == "BNBN"
  expect rotation_of("A").without_host("A") is none
}

test "when a host goes, the others' turns move up in the same order" {
  expect rotation_of("ABCD").after(2).without_host("D") is some(rest) and hosts(rest, 6) == "CABCAB"
  expect rotation_of("AB").with_host("N", 3).without_host("B") is some(shorter)
    and hosts(shorter, 5) == "AANAN"
}

// ## Following a host

test "a newcomer follows their host round after round, even before others have had a turn" {
  expect hosts(rotation_of("ABCDE").with_follower("N", "C", 3), 12) == "ABCNDEABCNDE"
  expect hosts(rotation_of("ABCDE").with_follower("N", "D", 4), 12) == "ABCDNEABCDNE"
  expect rotation_of("ABCDE").with_follower("N", "E", 3) == rotation_of("ABCDE").with_host("N", 3)
}

test "a newcomer who would take a settled turn follows their host from a later round" {
  expect hosts(rotation_of("ABCDE").with_follower("N", "A", 3), 13) == "ABCDEANBCDEAN"
  expect hosts(rotation_of("ABCDE").with_follower("N", "B", 3), 14) == "ABCDEABNCDEABN"
  expect hosts(rotation_of("ABCDE").with_follower("N", "C", 4), 15) == "ABCDEABCNDEABCN"
  expect hosts(rotation_of("AB").with_follower("N", "B", 3), 8) == "ABABNABN"
  expect hosts(rotation_of("A").with_follower("N", "A", 3), 7) == "AAANANA"
}

test "a newcomer follows a repeat that's no longer settled" {
  expect hosts(rotation_of("A").with_host("N", 4).with_follower("M", "A", 3), 10) == "AAAMAMNAMN"
}

test "the end of the order is still right after the last host to have a first turn" {
  expect hosts(rotation_of("ABCDE").with_follower("N", "D", 3).with_host("M", 3), 8) == "ABCDNEMA"
  expect hosts(rotation_of("ABCDE").with_follower("N", "A", 3).with_host("M", 3), 9) == "ABCDEANMB"
}

type Place = Int where 0 <= it <= 7
type Step = at_the_end(Settled) | follows(Place, Settled) | gathering
type Steps = List<Step> where it.size <= 12

// The model is a plain list of the coming hosts.
test "after any history, a follower is just slipped into the list of coming hosts" (steps: Steps) {
  var rotation = rotation_of("A")
  for number, step in steps {
    id = "{Char(u8('B') + u8(number))}"
    match step {
      :at_the_end(settled) => rotation = rotation.with_host(id, settled)
      :gathering => rotation = rotation.after(1)
      :follows(place, settled) => {
        host = copy rotation.order[place % rotation.order.size]
        var expected = ""
        for turn in 0..50 {
          expected.add(rotation.host(turn))
          if rotation.host(turn) == host and expected.size >= settled { expected.add(id) }
        }

        expect expected.find_bytes(id) == rotation.followers_turn(host, settled)
        rotation = rotation.with_follower(id, host, settled)
        expect hosts(rotation, expected.size) == expected
      }
    }
  }
}

test "a follower who goes before their first turn doesn't make the next newcomer wait" {
  five = rotation_of("ABCDE")
  expect five.with_follower("N", each("A", "B", "C"), each(3, 4)).without_host("N") == five
}

test "when the host goes, their follower just moves up" {
  expect rotation_of("ABCDE").with_follower("N", "A", 3).without_host("A") is some(rest)
    and hosts(rest, 10) == "BCDENBCDEN"
}

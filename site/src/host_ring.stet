// The hosting order, drawn as the ring that the tsewa (the mahber's cup) is passed around. The next
// host is at the top, and each has the number of the coming gathering that they next host.
import ../../src/member_view { Member, MyCircle }
import ./wording

const radius = 95.0
const full_turn = 6.283185307179586

// With more hosts than this, their names would overlap, so only the user's is written.
const most_named = 16

pub view HostRing(circle: MyCircle) {
  hosts = circle.members.filter(it => it.next_turn is not none)
  names = hosts.map(it => Text(it.details.name)).join(", then ")

  <figure>
    <svg viewBox="-205 -140 410 280" role="img" aria-label="The hosting order is {names}">
      <circle class="path" r={radius}/>
      <text class="total" text-anchor="middle" y="-2">{wording.people(circle.people)}</text>
      <text class="households" text-anchor="middle" y="20">
        {wording.households(circle.members.size)}
      </text>
      for position, host in hosts key host.id {
        <Seat host={host} position={position} count={hosts.size}/>
      }
    </svg>
    <figcaption>
      "The tsewa passes from home to home. Each number is the coming gathering that they next host."
    </figcaption>
  </figure>
}

view Seat(host: Member, position: Int, count: Int) {
  turn = host.next_turn else return
  angle = full_turn * F64(position) / F64(count)
  (across, down) = (angle.sin(), -angle.cos())

  <g class="seat" class.next={position == 0} class.mine={host.is_me}>
    <g transform="translate({pixels(radius * across)} {pixels(radius * down)})">
      <circle r={if count <= most_named { 16 } else { 9 }}/>
      <text class="place" text-anchor="middle" dy="0.35em">"{turn.gatherings_before + 1}"</text>
    </g>
    if count <= most_named or host.is_me {
      <text
        class="name"
        x={pixels((radius + 24.0) * across)}
        y={pixels((radius + 29.0) * down)}
        dy="0.35em"
        text-anchor={
          if across.abs() < 0.1 { "middle" } else if across > 0.0 { "start" } else { "end" }
        }
      >
        if host.is_me { "You" } else { {short_name(host.details.name)} }
      </text>
    }
  </g>
}

fn pixels(length: F64) -> Int { length.round().to_int_clamped(-1_000, 1_000) }

// A title alone wouldn't say who is meant.
const titles: [Str] = ["the", "ato", "weizero", "w/ro", "emama", "ababa", "kesis", "deacon", "dr."]

fn short_name(name: Str) -> Text {
  first = name.split(' ')
      .list()
      .first_where(word => not word.is_empty() and not titles.has(word.lower_ascii()))
    else name
  var short = ""
  for letter in first.chars {
    if short.char_count() == 10 { return "{short}…" }
    short.push_char(letter)
  }

  short
}

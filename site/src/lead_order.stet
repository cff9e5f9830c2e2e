// Putting the hosts in order. Nothing changes for the circle until the leader saves.
import calls
import extra/sortable { Sortable }
import widgets/toasts
import ../../src/member_view { Member, MyCircle }
import ../../src/roster
import ./wording

fn ids_of(hosts: [Member]) -> List<Text> { hosts.map(it => copy it.id) }

// The hosts whose next turns come after someone has hosted twice. Saving the order ends that.
pub fn late_hosts(circle: MyCircle) -> List<Member> {
  var late = List<Member>()

  // The members come in the order of their next turns, so a host's position is how many others host
  // first. If there are more gatherings than that before theirs, one of those others hosts twice.
  for hosts_before, member in circle.members {
    turn = member.next_turn else continue
    if turn.gatherings_before > hosts_before { late.push(member) }
  }

  late
}

// `unsaved` is the order that the leader has dragged, or else empty. A host who isn't in it goes
// last.
pub view HostingOrder(circle: MyCircle, edit unsaved: List<Text>) {
  live hosts = circle.members.filter(it => it.next_turn is not none)
  live saved_order = ids_of(@hosts)
  live decision = calls.deciding_on(@saved_order)
  live rows = @hosts.sorted_by(host => @unsaved.find(host.id) else @unsaved.size)
  live order = ids_of(@rows)
  live coming = circle.gatherings.filter(it => not it.is_held)
  live late = late_hosts(circle)

  if not @late.is_empty() {
    <ul class="late-turns form-card" aria-label="Turns that come after a repeat">
      for host in @late { <LateTurn circle={circle} host={host} rows={@rows}/> }
    </ul>
  }
  <p class="muted">
    "To change the order in which the households host, drag them and then save. The dates here are those that saving would give."
  </p>
  <Sortable
    items={@rows}
    id={host => host.id}
    name={host => host.details.name}
    label="Hosting order"
    class="hosting-order form-card"
    on.move={
      var moved = copy @order
      value.apply(edit moved, id => id)
      @unsaved = if moved == @saved_order { [] } else { moved }
    }
  >
    view row(host) {
      position = @order.find(host.id) else return
      <strong>"{position + 1}. {host.details.name}"</strong>
      if @coming.get(position) is some(gathering) {
        <small class="muted end">{wording.day(gathering.date)}</small>
      }
    }
  </Sortable>
  <div class="row">
    <button
      class="primary"
      disabled={@order == @saved_order and @late.is_empty()}
      on.click={
        await Server.roster.reorder(@decision.seen, @order)
        @unsaved = []
        toasts.show("The hosting order is saved.", kind: :success)
      }
    >
      "Save order"
    </button>
    if not @unsaved.is_empty() {
      <button on.click={@unsaved = []}>"Undo changes"</button>
    }
  </div>
}

// `rows` is the order on the leader's screen.
view LateTurn(circle: MyCircle, host: Member, rows: [Member]) {
  name = host.details.name
  turn = host.next_turn else return
  followed_id = circle.turns[turn.gatherings_before - 1].host_id
  followed = rows.first_where(it => it.id == followed_id) else return
  position = rows.find_where(it => it.id == host.id) else return

  <li>
    <strong>{name}</strong>
    " follows {followed.details.name}, {wording.turn_in_sentence(turn)}. Saving this order would have {name} "
    if position == 0 { "host first" } else { "follow {rows[position - 1].details.name}" }
    ", {wording.turn_in_sentence(circle.turns[position].turn)}."
  </li>
}

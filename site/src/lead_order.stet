// Putting the hosts in order. Nothing changes for the circle until the leader saves.
import calls
import extra/sortable { Sortable }
import widgets/toasts
import ../../src/circles { Gathering, Member, MyCircle }
import ../../src/roster
import ./wording

pub view HostingOrder(circle: MyCircle) {
  hosts = circle.members.filter(it => it.next_turn is not none)

  // The key starts the editor over when the saved order changes.
  <OrderEditor key={ids_of(hosts).join(" ")} hosts={hosts} gatherings={circle.gatherings}/>
}

fn ids_of(hosts: [Member]) -> List<Text> { hosts.map(it => copy it.id) }

view OrderEditor(hosts: List<Member>, gatherings: List<Gathering>) {
  var order = ids_of(hosts)
  live saved_order = ids_of(hosts)
  live decision = calls.deciding_on(@saved_order)
  live rows = hosts.sorted_by(host => @order.find(host.id) else hosts.size)
  live has_repeats =
    hosts.any(host => host.next_turn is some(turn) and turn.gatherings_before >= hosts.size)

  <p class="muted">"Drag the households into the order in which they'll host, and then save."</p>
  if @has_repeats {
    <p class="notice form-card">
      "Adding a household never changes the next three hosts, so for now someone hosts again before the new ones begin. Save this order to use the dates below instead."
    </p>
  }
  <Sortable
    items={@rows}
    id={host => host.id}
    name={host => host.details.name}
    label="Hosting order"
    class="hosting-order form-card"
    on.move={value.apply(edit @order, id => id)}
  >
    view row(host) {
      position = @order.find(host.id) else return
      <strong>"{position + 1}. {host.details.name}"</strong>
      if gatherings.get(position) is some(gathering) {
        <small class="muted end">{wording.day(gathering.date)}</small>
      }
    }
  </Sortable>
  <div class="row">
    <button
      class="primary"
      disabled={@order == @saved_order and not @has_repeats}
      on.click={
        await Server.roster.reorder(@decision.seen, @order)
        toasts.show("The hosting order is saved.", kind: :success)
      }
    >
      "Save order"
    </button>
    if @order != @saved_order {
      <button on.click={@order = @saved_order}>"Undo changes"</button>
    }
  </div>
}

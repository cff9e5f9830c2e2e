// Putting the hosts in order. Nothing changes for the circle until the leader saves.
import calls
import extra/sortable { Sortable }
import widgets/toasts
import ../../src/circles { Member, MyCircle }
import ../../src/roster
import ./wording

fn ids_of(hosts: [Member]) -> List<Text> { hosts.map(it => copy it.id) }

// Whether someone hosts twice before another has hosted once. Saving the order ends that.
pub fn has_repeats(circle: MyCircle) -> Bool {
  turns = circle.members.filter_map(it => it.next_turn?.gatherings_before)
  turns.any(turn => turn >= turns.size)
}

// `unsaved` is the order that the leader has dragged, or else empty. A host who isn't in it goes
// last.
pub view HostingOrder(circle: MyCircle, edit unsaved: List<Text>) {
  live hosts = circle.members.filter(it => it.next_turn is not none)
  live saved_order = ids_of(@hosts)
  live decision = calls.deciding_on(@saved_order)
  live rows = @hosts.sorted_by(host => @unsaved.find(host.id) else @unsaved.size)
  live order = ids_of(@rows)
  live coming = circle.gatherings.filter(it => not it.is_held)

  <p class="muted">"Drag the households into the order in which they'll host, and then save."</p>
  <Sortable
    items={@rows}
    id={host => host.id}
    name={host => host.details.name}
    label="Hosting order"
    class="hosting-order form-card"
    on.move={
      var moved = copy @order
      value.apply(edit moved, id => id)
      @unsaved = if moved == @saved_order { [] } else { moved }
    }
  >
    view row(host) {
      position = @order.find(host.id) else return
      <strong>"{position + 1}. {host.details.name}"</strong>
      if @coming.get(position) is some(gathering) {
        <small class="muted end">{wording.day(gathering.date)}</small>
      }
    }
  </Sortable>
  <div class="row">
    <button
      class="primary"
      disabled={@order == @saved_order and not has_repeats(circle)}
      on.click={
        await Server.roster.reorder(@decision.seen, @order)
        @unsaved = []
        toasts.show("The hosting order is saved.", kind: :success)
      }
    >
      "Save order"
    </button>
    if not @unsaved.is_empty() {
      <button on.click={@unsaved = []}>"Undo changes"</button>
    }
  </div>
}

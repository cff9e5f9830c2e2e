// Where a leader runs their circle.
import router
import widgets/tabs
import ../../src/answering
import ../../src/circles
import ./lead_dates { Dates }
import ./lead_households { Households }
import ./lead_order { HostingOrder, late_hosts }
import ./lead_requests { Requests }
import ./layout { Shell }
import ./my_circle { CrowdingAlert }
import ./profile_forms { ProfileEditor }
import ./wording

table Topic  | label: Str {
  requests   | "Requests"
  households | "Households"
  order      | "Order"
  dates      | "Dates"
  details    | "Details"
}

view LeadScreen(edit topic: Topic = :requests) at "/lead" in Shell {
  live applications = await Server.answering.applications()
  live found = await Server.circles.mine()
  var unsaved_order: List<Text> = []  // This is here so that it outlasts its tab.

  task ask_first {
    run while not @unsaved_order.is_empty()

    await router.ask_before_leaving("Leave without saving the hosting order?")
  }

  circle = @found else return

  <title>"Leading {circle.profile.name}"</title>
  <hgroup>
    <h1>"Leading {circle.profile.name}"</h1>
    <p>
      "{wording.households(circle.members.size)} · {wording.people(circle.people)} · {room_left(circle.spare_room)}"
    </p>
  </hgroup>
  <CrowdingAlert circle={circle}/>
  if circle.gatherings.count(it => not it.is_held) < 3 and @topic != :dates {
    <p class="notice">
      "Fewer than three gatherings are on the calendar. "<a href="/lead?topic=dates">"Add dates"</a>
    </p>
  }
  if not late_hosts(circle).is_empty() {
    <p class="notice">
      "Adding a household never changes the next three hosts, so for now someone hosts again before the new ones begin. "
      "Nothing needs doing, since the repeats end by themselves. "

      // A link would ask before it left an order that isn't saved yet.
      if @topic != :order {
        <button class="link" on.click={@topic = :order}>"Go to the order"</button>
      }
    </p>
  }
  <tabs.Tabs
    id="topics"
    aria-label="Topics"
    items={Topic.all}
    selected={@topic}
    on.select={@topic = value}
  >
    view label(tab) { {tab.label} }
  </tabs.Tabs>

  // The key drops any open form or question that was about another circle.
  <tabs.Panel id="topics" class="stack" key={circle.id}>
    match @topic {
      :requests => <Requests applications={@applications} circle={circle}/>
      :households => <Households circle={circle}/>
      :order => <HostingOrder circle={circle} unsaved={edit @unsaved_order}/>
      :dates => <Dates circle={circle}/>
      :details => <ProfileEditor circle_id={circle.id} profile={circle.profile}/>
    }
  </tabs.Panel>
}

fn room_left(spare: Int) -> Text {
  if spare > 0 { "Room for {spare} more" } else { "No room for more" }
}

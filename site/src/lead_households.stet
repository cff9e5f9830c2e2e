// A circle's households, and what its leader can do for each.
import avatar { Avatar }
import editing { Draft }
import icons { Icon }
import router
import widgets/dialog
import widgets/menus
import ../../src/member_view { Member, MyCircle }
import ../../src/households { Details }
import ../../src/listing
import ../../src/roster
import ./household_forms { HouseholdFields }
import ./wording

pub view Households(circle: MyCircle) {
  var is_adding = false

  <ul class="list roster form-card">
    for member in circle.members { <HouseholdRow member={member}/> }
  </ul>
  <div class="row">
    <button class="primary" on.click={@is_adding = true}>"List a household"</button>
    <small class="muted">"For members who don't have an account"</small>
  </div>
  if @is_adding {
    <NewListing circle_id={circle.id} on.close={@is_adding = false}/>
  }
}

view HouseholdRow(member: Member) {
  var is_editing = false
  live name = member.details.name

  <li>
    <Avatar name={@name}/>
    <div>{@name}<small>"{wording.people(member.details.people)} · {room_in(member)}"</small></div>
    if not member.has_account { <span class="badge">"No account"</span> }
    if member.is_disabled { <span class="badge warning">"Account disabled"</span> }
    <menus.Menu aria-label="Options for {@name}" class="ghost icon">
      view label() { <Icon name={icons.ellipsis}/> }
      if not member.has_account {
        <menus.MenuItem on.click={@is_editing = true}>"Edit"</menus.MenuItem>
      }
      if member.next_turn is none {
        <menus.MenuItem on.click={change_hosting(member.id, true)}>"Let them host"</menus.MenuItem>
      } else {
        <menus.MenuItem on.click={change_hosting(member.id, false)}>
          "Excuse from hosting"
        </menus.MenuItem>
      }
      if not member.is_leader {
        if member.has_account and not member.is_disabled {
          <menus.MenuItem on.click={hand_over(member)}>"Make leader"</menus.MenuItem>
        }
        <menus.MenuItem on.click={remove(member)}>"Remove from circle"</menus.MenuItem>
      }
    </menus.Menu>
    if @is_editing {
      <ListingEditor member={member} on.close={@is_editing = false}/>
    }
  </li>
}

fn room_in(member: Member) -> Text {
  if member.next_turn is none { return "Doesn't host" }
  "Would have {wording.guests(member.guests)}, and has room for {member.details.guest_room}"
}

action change_hosting(id: Text, is_host: Bool) {
  queue if running

  if is_host { await Server.roster.resume_hosting(id) } else { await Server.roster.excuse(id) }
}

action hand_over(member: Member) {
  skip if running

  question = "Hand the circle over to {member.details.name}?"
  if await dialog.confirm(question, detail: "You'll stay on as a member.", accept: "Hand over") {
    await Server.roster.hand_over(member.id)
    router.push("/")
  }
}

action remove(member: Member) {
  skip if running

  question = "Remove {member.details.name}?"
  detail = "Each host who comes after them moves up a turn."
  if await dialog.confirm(question, detail: detail, accept: "Remove", is_destructive: true) {
    await Server.roster.remove(member.id)
  }
}

view NewListing(circle_id: Text, on.close) {
  var draft = Draft<Details>.blank()
  var is_host = true

  <dialog.AlertDialog aria-label="A new household" class="roomy" on.close={on.close()}>
    <form
      edits={edit @draft}
      key={circle_id}
      on.submit={
        await Server.listing.add(circle_id, @is_host, form)
        on.close()
      }
    >
      <h2>"List a household"</h2>
      <HouseholdFields draft={edit @draft}/>
      <label><input type="checkbox" checked={edit @is_host}/>"They take a turn to host"</label>
      <footer>
        <button type="button" on.click={on.close()}>"Cancel"</button>
        <button class="primary">"Add to the circle"</button>
      </footer>
    </form>
  </dialog.AlertDialog>
}

view ListingEditor(member: Member, on.close) {
  var draft = Draft.of(member.details)

  <dialog.AlertDialog aria-label="Edit a household" class="roomy" on.close={on.close()}>
    <form
      edits={edit @draft}
      key={member.id}
      on.submit={
        await Server.listing.update(member.id, form)
        on.close()
      }
    >
      <h2>{member.details.name}</h2>
      <HouseholdFields draft={edit @draft}/>
      <footer>
        <button type="button" on.click={on.close()}>"Cancel"</button>
        <button class="primary">"Save"</button>
      </footer>
    </form>
  </dialog.AlertDialog>
}

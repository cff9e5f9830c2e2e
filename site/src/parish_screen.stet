// The office's view of the whole parish. For anyone else the query is refused.
import editing { Draft }
import icons { Icon }
import extra/data_table
import widgets/dialog
import widgets/menus
import widgets/toasts
import ../../src/mail_trouble
import ../../src/parish { Candidate, CircleRow, SeekerRow, Settings }
import ./layout { Field, Shell }
import ./profile_forms { confirm_closing }

view ParishScreen() at "/parish" in Shell {
  live overview = await Server.parish.overview()
  live zones = await Server.parish.time_zones()
  live failing_mail = await Server.mail_trouble.failing()

  <title>"The parish"</title>
  <header>
    <h1>{@overview.parish.name}</h1>
    <a class="button" href="/people">"Accounts and roles"</a>
  </header>
  if @failing_mail > 0 {
    <p class="alert warning">
      "Email has been failing for over an hour. {@failing_mail.with_noun("email hasn't", "emails haven't")} gone, so people may be missing requests and reminders. Whoever runs the server can find the reason in its log."
    </p>
  }
  if @overview.parish.time_zone == "UTC" {
    <p class="notice">
      "Set the parish's time zone below, so that each gathering begins by your own clocks."
    </p>
  }
  <dl class="stats">
    <div><dt>"Circles"</dt><dd>"{@overview.circles.size}"</dd></div>
    <div>
      <dt>"Households in a circle"</dt><dd>"{@overview.circles.sum(it => it.households)}"</dd>
    </div>
    <div><dt>"Households still looking"</dt><dd>"{@overview.seekers.size}"</dd></div>
  </dl>
  <section id="circles"><h2>"Circles"</h2><CircleTable rows={@overview.circles}/></section>
  <section id="seekers"><h2>"Still looking"</h2><SeekerTable rows={@overview.seekers}/></section>
  <section><h2>"Settings"</h2><SettingsForm saved={@overview.parish} zones={@zones}/></section>
}

view CircleTable(rows: List<CircleRow>) {
  live columns = [
    data_table.column("name", "Circle"),
    data_table.column("leader", "Leader", width: 160),
    data_table.column("households", "Households", numeric: true),
    data_table.column("people", "People", numeric: true),
    data_table.column("spare_room", "Room for", numeric: true),
    data_table.column("waiting", "Waiting", numeric: true),
    data_table.column("dates_left", "Dates left", numeric: true),
    data_table.actions_column("Options"),
  ]
  live table = data_table.table(rows, row => row.id, @columns, is_paged: false)

  <data_table.Table
    table={@table}
    label="Circles"
    empty="There are no circles yet. Make someone a leader under Accounts and roles."
  >
    view cell(row, field) {
      if @table.column_for(field)?.is_actions == true {
        <CircleMenu circle={row}/>
      } else if field == "leader" and row.needs_leader {
        // A cell cuts off a line that's too long, so the mark has one to itself.
        <div>{row.leader}</div>
        <span class="badge warning">"Needs a leader"</span>
      } else {
        {@table.cell_text(row, field)}
      }
    }
  </data_table.Table>
}

view CircleMenu(circle: CircleRow) {
  <menus.Menu aria-label="Options for {circle.name}" class="ghost icon">
    view label() { <Icon name={icons.ellipsis}/> }
    for candidate in circle.could_lead {
      <menus.MenuItem on.click={name_leader(circle, candidate)}>
        "Make {candidate.name} leader"
      </menus.MenuItem>
    }
    <menus.MenuItem on.click={close_circle(circle)}>"Close this circle"</menus.MenuItem>
  </menus.Menu>
}

action name_leader(circle: CircleRow, candidate: Candidate) {
  skip if running

  if await dialog.confirm("Have {candidate.name} lead {circle.name}?", accept: "Change leader") {
    await Server.parish.name_leader(circle.id, candidate.id)
  }
}

action close_circle(circle: CircleRow) {
  skip if running

  if await confirm_closing(circle.name) { await Server.parish.close_circle(circle.id) }
}

view SeekerTable(rows: List<SeekerRow>) {
  live columns = [
    data_table.column("name", "Household"),
    data_table.column("neighborhood", "Neighborhood"),
    data_table.column("asked", "Waiting for"),
    data_table.column("people", "People", numeric: true),
    data_table.column("suggestions", "Circles suggested", numeric: true),
  ]
  live table = data_table.table(rows, row => row.id, @columns, is_paged: false)

  <data_table.Table table={@table} label="Still looking" empty="Nobody is looking for a circle."/>
}

view SettingsForm(saved: Settings, zones: [Text]) {
  var draft = Draft.of(saved)

  <form
    class="form-card"
    edits={edit @draft}
    key={1}
    on.submit={
      await Server.parish.update(form)
      toasts.show("The settings are saved.", kind: :success)
    }
  >
    <div class="field-pair">
      <Field label="Parish name" value={edit @draft.name} required/>
      <label>
        "Time zone"
        <select value={edit @draft.time_zone}>
          for zone in zones { <option value={zone}>{zone}</option> }
        </select>
      </label>
    </div>
    <footer><button class="primary">"Save"</button></footer>
  </form>
}

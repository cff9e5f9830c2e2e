// The forms that describe a household.
import editing { Draft }
import icons { Icon }
import router
import text_search
import widgets/combobox
import widgets/toasts
import ../../src/household { Neighborhood }
import ../../src/matching
import ../../src/households { Details }
import ./layout { Field, Shell }

view HouseholdScreen() at "/household" in Shell {
  live details = await Server.households.mine()

  <title>"Your household"</title>
  if @details is some(details) { <HouseholdEditor details={details}/> } else { <NewHousehold/> }
}

pub view NewHousehold() {
  var draft = Draft<Details>.blank()

  <hgroup>
    <h1>"Tell us about your household"</h1>
    <p>"We'll show you the circles that have room for you, and that you'd have room to host."</p>
  </hgroup>
  <form
    class="card form-card"
    edits={edit @draft}
    key={1}
    on.submit={
      await Server.households.create(form)
      router.push("/")
    }
  >
    <HouseholdFields draft={edit @draft}/>
    <footer><button class="primary">"Find my circles"</button></footer>
  </form>
}

view HouseholdEditor(details: Details) {
  var draft = Draft.of(details)

  <hgroup>
    <h1>"Your household"</h1>
    <p>"Keep this up to date if your family grows or you move."</p>
  </hgroup>
  <form
    class="card form-card"
    edits={edit @draft}
    key={1}
    on.submit={
      await Server.households.update(form)
      toasts.show("Your household is saved.", kind: :success)
      router.push("/")
    }
  >
    <HouseholdFields draft={edit @draft}/>
    <footer><button class="primary">"Save"</button></footer>
  </form>
}

pub view HouseholdFields(edit draft: Draft<Details>) {
  <div class="field-pair">
    <Field
      label="Household name"
      hint="Such as “Hana and Yonas”"
      value={edit @draft.name}
      required
    />
    <NeighborhoodField draft={edit @draft.neighborhood}/>
  </div>
  <div class="field-pair">
    <Field
      label="People in the household"
      hint="Everyone who would come, children too"
      inputmode="numeric"
      value={edit @draft.people}
      required
    />
    <Field
      label="Guests the home can hold"
      hint="Not counting those who live there"
      inputmode="numeric"
      value={edit @draft.guest_room}
      required
    />
  </div>
  <div class="private-fields stack">
    <p class="with-icon">
      <Icon name={icons.lock}/>"These are optional, and only the members of your mahber see them."
    </p>
    <div class="field-pair">
      <Field label="Address" value={edit @draft.address} data-never-store=""/>
      <Field label="Phone" type="tel" value={edit @draft.phone} data-never-store=""/>
    </div>
  </div>
}

pub view NeighborhoodField(edit draft: Draft<Neighborhood>) {
  live known = Server.matching.neighborhoods()
  live options = (@known else []).filter(name => text_search.contains(name, @draft.text()))

  <div class="field">
    <label for="neighborhood">"Neighborhood"</label>
    <combobox.Combobox
      id="neighborhood"
      text={@draft.text()}
      options={@options}
      form-part={edit @draft}
      required
      on.input={editing.enter(edit @draft, value)}
      on.pick={editing.enter(edit @draft, value)}
    >
      view row(name) { {name} }
    </combobox.Combobox>
  </div>
}

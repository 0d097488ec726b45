// Where the organizer describes the kitchen.
import editing { Draft }
import widgets/combobox { Option }
import widgets/toasts
import ../../src/kitchen
import ./layout { Field, Office, only_record }

view SettingsScreen() at "/kitchen/settings" in Office {
  live details = await Server.kitchen.details()
  live first_zones = await Server.kitchen.time_zones("")
  var draft = Draft.of(@details)
  var zone_search = ""
  live zones = Server.kitchen.time_zones(@zone_search)

  <title>"Settings"</title>
  <h1>"Settings"</h1>
  <form
    class="card settings"
    edits={edit @draft}
    key={only_record}
    on.submit={
      await Server.kitchen.save(form)
      toasts.show("The kitchen's details are saved.", kind: :success)
    }
  >
    <Field label="Kitchen's name" value={edit @draft.name} required/>
    <Field label="Where to pick up" value={edit @draft.pickup_place}/>
    <div>
      <label>"How to pay you" <textarea rows="2" value={edit @draft.how_to_pay}></textarea></label>
    </div>
    <div class="fields">
      <Field label="First day of Ramadan" type="date" value={edit @draft.first_fast} required/>
      <div>
        <label>
          "Time zone"
          <combobox.SelectField
            value={edit @draft.time_zone}
            options={(@zones else @first_zones).map(zone_option)}
            saved={@details?.time_zone.map(name => zone_option(name))}
            placeholder="Type a large city near you"
            required
            on.search={@zone_search = value}
          />
        </label>
      </div>
      <Field label="Currency" value={edit @draft.currency} maxlength="3" required/>
    </div>
    <footer><button class="primary">"Save"</button></footer>
  </form>
}

fn zone_option(name: Text) -> Option { Option { value: name, label: name.replace("_", " ") } }

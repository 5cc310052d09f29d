// Shows and sets the monastery's time zone.
import text_search
import widgets/combobox { Option }
import widgets/toasts
import ../../src/house_time { Zones }

const most_options = 30

pub view ZoneCard(zones: Zones) {
  var typed = ""
  live options = zones.known.map(as_option).filter(it => text_search.contains(it.label, @typed))

  // allow(unchecked-edit): The field starts empty, and not from the saved zone.
  <form
    class="card"
    on.submit={
      await Server.house_time.set_zone(form)
      form.reset()
      toasts.show("The time zone is set.", kind: :success)
    }
  >
    <hgroup>
      <h2>"Time zone"</h2>
      <p>"Each day begins at midnight in this zone: {as_option(zones.chosen).label}."</p>
    </hgroup>
    <div class="picker">
      <label for="zone">"The monastery's zone"</label>
      <combobox.SearchableSelect
        id="zone"
        name="zone"
        placeholder="Type a large city nearby"
        required
        options={@options[..min(@options.size, most_options)]}
        on.search={@typed = value}
      />
    </div>
    <footer><button>"Set the zone"</button></footer>
  </form>
}

fn as_option(zone: Text) -> Option { Option { value: zone, label: zone.replace("_", " ") } }

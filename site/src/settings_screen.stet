// What the guest master sets for the whole house.
import ../../src/house_time
import ../../src/limits
import ./layout { Shell }
import ./limits_card { LimitsCard }
import ./zone_card { ZoneCard }

view SettingsScreen() at "/settings" in Shell {
  live current = await Server.limits.list()
  live zones = await Server.house_time.zones()

  <title>"Settings"</title>
  <header>
    <h1>"Settings"</h1>
    <a class="button" href="/people">"People and roles"</a>
  </header>
  <div class="columns top">
    <LimitsCard current={@current}/>
    <ZoneCard zones={@zones}/>
  </div>
}

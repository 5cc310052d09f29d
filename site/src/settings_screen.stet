// What the guest master sets for the whole house.
import ./layout { Shell }
import ./limits_card { LimitsCard }
import ../../src/limits

view SettingsScreen() at "/settings" in Shell {
  live current = await Server.limits.list()

  <title>"Settings"</title>
  <header>
    <h1>"Settings"</h1>
    <a class="button" href="/people">"People and roles"</a>
  </header>
  <div class="columns top">
    <LimitsCard current={@current}/>
  </div>
}

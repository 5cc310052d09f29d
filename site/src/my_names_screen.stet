// The names that the user has asked for.
import ../../share/anniversary { each_year }
import ../../src/requests { Asked }
import ./layout { Shell }

view MyNamesScreen() at "/names" in Shell {
  live mine = await Server.requests.mine()

  <title>"My names"</title>
  <header>
    <hgroup>
      <h1>"My names"</h1>
      <p>"Those you have asked the community to remember."</p>
    </hgroup>
    <a class="button primary" href="/ask">"Ask for a remembrance"</a>
  </header>
  if @mine.is_empty() {
    <p class="empty">"You haven't asked for anyone yet."</p>
  }
  <ul class="cards">
    for asked in @mine { <NameCard asked={asked}/> }
  </ul>
}

view NameCard(asked: Asked) {
  <li class="card stack">
    <hgroup>
      <p class="rubric">{asked.wording.intention.heading}</p>
      <h2>{asked.wording.name}</h2>
      <p>{each_year(asked.anniversary, asked.days)}</p>
    </hgroup>
  </li>
}

// The names that the user has asked for.
import ../../src/requests { Followed }
import ./layout { Shell }
import ./request_parts { NameCard }

view MyNamesScreen() at "/names" in Shell {
  live mine = await Server.requests.mine()

  <title>"My names"</title>
  <header>
    <hgroup>
      <h1>"My names"</h1>
      <p>"Those you have asked the community to remember."</p>
    </hgroup>
    <a class="button primary" href="/ask">"Ask for a remembrance"</a>
  </header>
  if @mine.is_empty() {
    <p class="empty">"You haven't asked for anyone yet."</p>
  }
  <ul class="cards">
    for followed in @mine.sorted_by(position) key followed.asked.id {
      <NameCard followed={followed}/>
    }
  </ul>
  if @mine.any(followed => followed.years.any(year => year.is_provisional)) {
    <p class="muted">
      "A date is provisional until the guest master has entered that year's feasts."
    </p>
  }
}

// The names that will be read soonest come first.
fn position(followed: Followed) -> (Int, Int) {
  if followed.years.first_where(it => it.progress is not :read) is some(next) {
    return (0, next.dates.first.day_number())
  }

  (if followed.asked.status is :waiting { 1 } else { 2 }, 0)
}

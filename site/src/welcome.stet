// What a visitor sees at any address that needs an account.
import icons { Icon }
import ./sign_in { SignInForm }

pub view Welcome() {
  <main class="welcome">
    <div class="stack">
      <Icon name={icons.flame}/>
      <p class="rubric">"The guest wing"</p>
      <h1>"Remembrance Book"</h1>
      <p>
        "Give us a name, and we will read it at prayer each year, on one day or for several days in a row."
      </p>
      <p class="muted">
        "When a feast falls on your date, or the day is full, the name is read on the next days with room. You can always see your dates here, and no other guest sees your names."
      </p>
    </div>
    <SignInForm/>
  </main>
}

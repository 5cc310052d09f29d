// The first page, which leads on to the screen that each person uses most.
import router
import ./layout { Shell }

view HomeScreen() at "/" in Shell {
  task lead_on { router.replace("/names") }

  <p class="muted">"Opening the book…"</p>
}

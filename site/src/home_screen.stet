// The first page, which leads on to the screen that each person uses most.
import router
import ../../src/account
import ./layout { Shell }

view HomeScreen() at "/" in Shell {
  live me = await Server.account.me()

  task lead_on {
    match @me.role {
      :guest => router.replace("/names")
      :monk => router.replace("/reading")
      :guest_master => router.replace("/requests")
    }
  }

  <p class="muted">"Opening the book…"</p>
}

// The first screen.
import ../../src/account
import ./layout { Shell }

view OverviewScreen() at "/" in Shell {
  live me = await Server.account.me()

  <title>"Overview"</title>
  <h1>"{@me.terms.name(@me.office)} and {@me.terms.name(@me.office.other())}"</h1>
}

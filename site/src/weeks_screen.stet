// The first screen, which lists the production weeks.
import ../../src/weeks
import ./layout { Layout }

view WeeksScreen() at "/" in Layout {
  live all_weeks = await Server.weeks.list()

  <header>
    <h1>"Production weeks"</h1>
    <button on.click={Server.sign_out("/")}>"Sign out"</button>
  </header>
  if @all_weeks.is_empty() { <p class="empty">"No week is taking orders yet."</p> }
  for week in @all_weeks { <p>"Week of {week.monday}"</p> }
}

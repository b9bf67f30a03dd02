// The first screen, with all of a person's documents.
import ../../src/home
import ./layout { Shell }

view HomeScreen() at "/" in Shell {
  live summaries = await Server.home.summaries()

  <h1>"Your desk"</h1>
  <ul class="list">
    for summary in @summaries { <li>{summary.title}</li> }
  </ul>
}

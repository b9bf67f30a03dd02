// The first screen, with all of a person's documents.
import ../../src/home
import ./layout { Shell }

view HomeScreen() at "/" in Shell {
  live summaries = await Server.home.summaries()

  <header><h1>"Your desk"</h1><a class="button primary" href="/new">"New document"</a></header>
  <ul class="list">
    for summary in @summaries {
      <li><a href="/documents/{summary.id}">{summary.title}</a></li>
    }
  </ul>
}

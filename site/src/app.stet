// Elders' Words in Lessons. The rules are in rules/, and each screen has a file in views/.
import ./views/compose
import ./views/issued
import ./views/layout { Layout }
import ./views/library
import ./views/paste
import ./views/phrases
import ./views/reader
import ./views/register

view NotFound() at else in Layout {
  <title>"Not found"</title>
  <main class="flow narrow">
    <h1>"There’s nothing at this address"</h1>
    <p><a href="/">"Go to the transcripts"</a></p>
  </main>
}

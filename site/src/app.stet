// A game in which the player invents an alphabet, and hurried scribes wear it down.
import site
import ./chapters { chapters }
import ./studio { Studio }

const config = site.Config { base: "./" }

view Page() {
  <main class="page">
    <h1>"Letters That Survive Copying"</h1>
    <Studio things={chapters[0].things()}/>
  </main>
}

// The page. README.md has a map of the code.
import ./page/meadow { Meadow }

view Page() {
  <main class="dark"><Meadow/></main>
}

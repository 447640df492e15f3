// The page. README.md has a map of the code.
import widgets/toasts
import ./page/meadow { Meadow }

view Page() {
  <main class="dark">
    <Meadow/>
    <toasts.ToastList/>
  </main>
}

// The page. README.md has a map of the code.
import widgets/toasts
import ./page/meadow { Meadow }
import ./page/panel { Panel }

view Page() {
  <main class="dark">
    <Meadow/>
    <Panel/>
    <toasts.ToastList/>
  </main>
}

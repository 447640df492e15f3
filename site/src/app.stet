// The page. README.md has a map of the code.
import widgets/dialog
import widgets/toasts
import ./page/meadow { Meadow }
import ./page/play
import ./page/sidebar { Sidebar }

// No button discards an unfinished festival unless the player agrees.
claim before play.start(_) { dialog.confirm returned true or play.is_clear returned true }

view Page() {
  <main class="dark">
    <Meadow/>
    <Sidebar/>
    <dialog.ConfirmDialog/>
    <toasts.ToastList/>
  </main>
}

// Start over and New festival ask before they discard a festival.
import widgets/dialog
import ./festival { Festival }
import ./play

pub live is_up = ask_to_start.running

// Starts a festival, if the player agrees or there's nothing left to lose.
pub action ask_to_start(chosen: Festival, title: Text, agreement: Text) {
  skip if running

  if play.is_clear() { return play.start(chosen) }
  is_agreed = await dialog.confirm(
    title,
    detail: "This festival will be lost.",
    accept: agreement,
    decline: "Keep going",
    is_destructive: true,
  )
  if is_agreed { play.start(chosen) }
}

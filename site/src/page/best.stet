// The player's lowest bill for each festival, which the browser keeps. Each has a key of its own,
// so one that's damaged doesn't take the others with it.
import ./festival { Festival }

fn key_of(festival: Festival) -> Text { "best-bill-{festival}" }

// Every festival takes some time, so no real bill is £0.
pub fn lowest(festival: Festival) -> Int? {
  total = try Storage.get(:local, key_of(festival))?.parse_digits(10)
  if total > 0 { total } else { none }
}

// Another tab may have done better since this one last looked, so this looks again.
pub fn record(festival: Festival, total: Int) {
  if lowest(festival) is some(kept) and kept <= total { return }

  // If the browser won't keep it, play goes on without.
  _ = Storage.set(:local, key_of(festival), "{total}")
}

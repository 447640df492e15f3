// The festival's number in the page's address.
import router
import ./festival { Festival }
import ./play

pub fn festival_asked_for() -> Festival { festival.asked_for(router.query("festival")) }

// Back may return to an address that has an earlier festival's number, without loading the page.
task keep_up_to_date {
  restart on play.number, router.url

  if router.query("festival") != "{play.number}" { router.replace("?festival={play.number}") }
}

// The bill to beat. It's worked out on another core, so the page doesn't wait for it.
import worker
import /site/src/world { surveyors_bill }
import ./festival { Festival }
import ./play

var found: (Festival, Int)? = none

pub live total = if @found is some((number, pounds)) and number == play.number {
  pounds
} else {
  none
}

task work_out {
  restart on play.number

  number = play.number
  loop {
    @found = await worker.run(() => (number, surveyors_bill(number).total()))
    if @found is not none { return }

    // The worker's script couldn't be loaded, as when the connection has dropped.
    await sleep(5s)
  }
}

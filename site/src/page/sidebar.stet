// What goes beside the meadow, or under it on a phone: the count, the bills, the running order and
// the controls.
import extra/sortable { Sortable }
import /site/src/town/stages { Stage }
import ./bill_to_beat
import ./festival
import ./music
import ./pace { Pace }
import ./play
import ./question
import ./report { clock, pounds, verdict }

pub view Sidebar() {
  <aside class="sidebar">
    <header>
      <h1>"Taking Up the Last Road"</h1>
      <p class="headline">{play.latest.headline}</p>
      <Key/>
    </header>
    <Count/>
    <TheBill/>
    <Stages/>
    <div class="in-view">
      if play.latest.is_finished and bill_to_beat.total is some(surveyors) {
        <p class="verdict" role="status">{verdict(play.latest.bill.total(), surveyors)}</p>
      }
      <PaceAndClock/>
    </div>
    <Controls/>
  </aside>
}

view Key() {
  <ul class="key" aria-label="Key to the marks">
    <Sample label="Lot with no road">
      <rect
        class="no-road"
        x="3"
        y="3"
        width="12"
        height="12"
        rx="2"
        fill="none"
        stroke="#ffe14a"
        stroke-width="2"
      />
    </Sample>
    <Sample label="Peg for a new road">
      <circle class="peg" cx="9" cy="9" r="3.5" fill="#ffe14a" stroke="black"/>
    </Sample>
    <Sample label="Panel about to be lifted">
      <rect
        class="spare"
        x="2.5"
        y="2.5"
        width="13"
        height="13"
        rx="1"
        fill="#a34e48"
        stroke="#b4908f"
      />
    </Sample>
    <Sample label="Ruts">
      <rect class="clay" x="2.5" y="2.5" width="13" height="13" rx="1" fill="#c79a45"/>
      <path class="furrow" d="M5.75 2.5v13M12.25 2.5v13" stroke="#2b1c0e" stroke-width="2.2"/>
    </Sample>
    <Sample label="Marked">
      <g stroke-linecap="round">
        <path d="M5 5l8 8M13 5l-8 8" stroke="black" stroke-width="4.4"/>
        <path class="cross" d="M5 5l8 8M13 5l-8 8" stroke="#ffffff" stroke-width="2.1"/>
      </g>
    </Sample>
  </ul>
}

// A symbol on a patch of grass, with what it means.
view Sample(label: Str, children: view()) {
  <li><svg viewBox="0 0 18 18" aria-hidden="true">children()</svg>{label}</li>
}

view Count() {
  now = play.latest

  <section aria-label="The count">
    <div class="drain" aria-hidden="true">
      <span class="standing" style.flex-grow="{now.standing}"></span>
      <span class="aboard" style.flex-grow="{now.aboard}"></span>
      <span class="out" style.flex-grow="{now.counted_out}"></span>
    </div>
    <dl class="count">
      <div class="standing"><dt>"Standing"</dt><dd>{now.standing.with_commas()}</dd></div>
      <div class="aboard"><dt>"On wagons"</dt><dd>{now.aboard.with_commas()}</dd></div>
      <div class="out"><dt>"Counted out"</dt><dd>{now.counted_out.with_commas()}</dd></div>
    </dl>
    <p class="muted panels">
      "Road panels: {now.panels_down} down, {now.panels_aboard} on wagons, {now.panels_in_yard} in the yard"
    </p>
  </section>
}

view TheBill() {
  bill = play.latest.bill

  <section>
    <h2>"The bill for " <span class="festival">"festival {play.number}"</span></h2>
    <dl class="bill">
      <div><dt>"Ruts"</dt><dd>{pounds(bill.ruts)}</dd></div>
      <div><dt>"Wagon hire"</dt><dd>{pounds(bill.hire)}</dd></div>
      <div><dt>"Refunds"</dt><dd>{pounds(bill.refunds)}</dd></div>
      <div class="total"><dt>"Your bill"</dt><dd>{pounds(bill.total())}</dd></div>
      <div class="surveyor">
        <dt>"Surveyor's bill"</dt>
        <dd>
          if bill_to_beat.total is some(total) {
            {pounds(total)}
          } else {
            <small>"adding up…"</small>
          }
        </dd>
      </div>
      <div class="best">
        <dt>"Your best"</dt>
        <dd>
          if play.best_bill is some(total) { {pounds(total)} } else { <small>"none yet"</small> }
        </dd>
      </div>
    </dl>
  </section>
}

view Stages() {
  <section>
    <h2>"Running order"</h2>
    for stage in play.latest.closed_stages key stage {
      <p class="stage closed {stage.name}"><strong>{stage.title}</strong><small>"closed"</small></p>
    }
    <Sortable
      items={play.latest.open_stages}
      id={stage => stage}
      name={stage => stage.title}
      label="Open stages"
      on.move={play.ask(:move_stage(value.id, value.before))}
    >
      view row(stage) { <OpenStage stage={stage}/> }
    </Sortable>
    if play.latest.open_stages.size > 1 {
      <p class="muted">"Drag to choose which stays open longest."</p>
    }
  </section>
}

view OpenStage(stage: Stage) {
  <span class="stage {stage.name}">
    <strong>{stage.title}</strong>
    if play.latest.open_stages.last() == stage {
      <small>"plays last"</small>
    } else if play.latest.open_stages.first() == stage {
      <small>"closes next"</small>
    }
    <button
      class="ghost small end"
      aria-label="Close {stage.title}"
      on.click={play.ask(:close_stage(stage))}
    >
      "Close"
    </button>
  </span>
}

view PaceAndClock() {
  <div class="row pace">
    <div class="segmented" role="group" aria-label="Pace">
      for choice in Pace.all key choice {
        <button aria-pressed={pace.chosen == choice} on.click={pace.choose(choice)}>
          {choice.label}
        </button>
      }
    </div>
    // A small screen may have scrolled the bill away, so its total is here too.
    <div class="so-far end">
      <span class="running-total">"Bill {pounds(play.latest.bill.total())}"</span>
      <span class="clock">{clock(play.latest.seconds)}</span>
    </div>
  </div>
}

view Controls() {
  <section>
    <label>
      <input
        type="checkbox"
        role="switch"
        checked={play.has_surveyor}
        on.change={play.set_surveyor(checked)}
      />
      "A surveyor draws roads too"
    </label>
    <label>
      <input type="checkbox" role="switch" checked={music.is_on} on.change={music.set_on(checked)}/>
      "Hear the stages"
    </label>
    <div class="row">
      <button class="small" disabled={not play.latest.has_pegs} on.click={play.ask(:pull_up_pegs)}>
        "Pull up pegs"
      </button>
      <button
        class="small"
        on.click={question.ask_to_start(play.number, "Start over?", "Yes, start over")}
      >
        "Start over"
      </button>
      <button
        class="small"
        class.primary={play.latest.is_finished}
        on.click={question.ask_to_start(
          festival.after(play.number),
          "Start a new festival?",
          "Yes, start a new one",
        )}
      >
        "New festival"
      </button>
    </div>
  </section>
}

// Where she stands, and what to do about it.
import ../rules/advice { Move }
import ../rules/days
import ../rules/plan { Offer }
import ../rules/wording
import ../state
import ./editor

pub view Summary() {
  <section class="summary">
    if state.accepted is some(job) {
      <hgroup>
        <h1>"You’ve accepted the offer from {job.employer}."</h1>
        if not state.farewells_owed.is_empty() {
          <p>
            "Congratulations. All that’s left is to tell the others. Ticking “Sent” under a letter closes its application."
          </p>
        }
      </hgroup>
      <FarewellMoves/>
    } else if state.best_offer is some(offer) {
      <hgroup>
        <h1>{wording.headline(offer, state.today)}</h1>
        <p>{wording.overview(state.standings)}</p>
      </hgroup>
      <Moves offer={offer}/>
    } else if state.current.applications.is_empty() {
      <div>
        <hgroup>
          <h1>"Who could answer before your offer expires?"</h1>
          <p>
            "Add your applications, rank them, and guess the wait for each step. You’ll see whom to hurry, and how much time to ask for."
          </p>
        </hgroup>
        <button class="primary" on.click={editor.open_new()}>"Add your first application"</button>
      </div>
    } else {
      <hgroup>
        <h1>"You have no offer to answer right now."</h1>
        <p>
          "Keep every application going. When an offer comes, move its card to Offer and enter the deadline."
        </p>
      </hgroup>
    }
  </section>
}

view Moves(offer: Offer) {
  <div class="moves">
    <h2>"What to do next"</h2>
    <MoveList moves={advice.moves(offer, state.extension, state.to_hurry, state.today)}/>
    for shared in state.shared_days key shared.day {
      <p class="shared">{advice.same_day(shared)}</p>
    }
    for index, note in advice.notes(state.current, offer, state.today) key index { <p>{note}</p> }
  </div>
}

view FarewellMoves() {
  <div class="moves">
    <h2>"What to do next"</h2>
    if state.farewells_owed.is_empty() {
      <div class="done">"You’re done. There’s nobody left to write to."</div>
    } else {
      <MoveList moves={advice.farewell_moves(state.farewells_owed)}/>
    }
  </div>
}

view MoveList(moves: [Move]) {
  <ol>
    for move in moves key move.deed {
      <li class.sent={move.sent_on is not none}>
        match move.deed {
          :tick_off(_) => <a href="#applications">{move.text}</a>
          :write_to(id) => <a href="#message-{id}">{move.text}</a>
          :answer => "{move.text}"
        }
        if move.sent_on is some(day) { " (sent on {days.short(day)})" }
      </li>
    }
  </ol>
}

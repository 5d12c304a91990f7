// Where she stands, and what to do about it.
import ../rules/application { Application }
import ../rules/days { Day }
import ../rules/plan { Offer }
import ../rules/requests
import ../rules/wording
import ../state
import ./editor

pub view Summary() {
  <section class="summary">
    if state.accepted is some(job) {
      <hgroup>
        <h1>"You’ve accepted the offer from {job.employer}."</h1>
        if not state.farewells_owed.is_empty() {
          <p>
            "Congratulations. All that’s left is to tell the others. Ticking “Sent” under a letter closes its application."
          </p>
        }
      </hgroup>
      <FarewellMoves/>
    } else if state.best_offer is some(offer) {
      <hgroup>
        <h1>{wording.headline(offer, state.today)}</h1>
        <p>{wording.overview(state.standings)}</p>
      </hgroup>
      <Moves offer={offer}/>
    } else if state.current.applications.is_empty() {
      <div>
        <hgroup>
          <h1>"Who could answer before your offer expires?"</h1>
          <p>
            "Add your applications, rank them, and guess the wait for each step. You’ll see whom to hurry, and how much time to ask for."
          </p>
        </hgroup>
        <button class="primary" on.click={editor.open_new()}>"Add your first application"</button>
      </div>
    } else {
      <hgroup>
        <h1>"You have no offer to answer right now."</h1>
        <p>
          "Keep every application going. When an offer comes, move its card to Offer and enter the deadline."
        </p>
      </hgroup>
    }
  </section>
}

view Moves(offer: Offer) {
  <div class="moves">
    <h2>"What to do next"</h2>
    <ol>
      for standing in state.to_hurry key standing.application.id {
        booked = standing.application.day_to_tick_off(state.today) else continue
        <li><a href="#applications">{wording.ticking_off(standing.application, booked)}</a></li>
      }
      if state.extension is some(asked) {
        <Request to={offer.application} deadline={asked.until}>
          "Ask {offer.application.employer} for {wording.more_days(asked.extra_days())}, until {days.medium(asked.until)}"
        </Request>
      }
      for standing in state.to_hurry key standing.application.id {
        <Request to={standing.application} deadline={offer.deadline}>
          "Ask {standing.application.employer} to decide by {days.medium(requests.answer_by(offer.deadline, state.today))}"
        </Request>
      }
      <li>{wording.last_move(offer)}</li>
    </ol>
    for shared in state.shared_days key shared.day {
      <p class="shared">{wording.same_day(shared)}</p>
    }
    for standing in state.standings key standing.application.id {
      if standing.application.live_deadline(state.today) is some(day) and day < offer.deadline {
        <p>
          "Your backup offer from {standing.application.employer} ends sooner, on {days.medium(day)}."
        </p>
      }
    }
    if wording.withdrawing_later(plan.withdrawals(state.current, state.today)) is some(advice) {
      <p>{advice}</p>
    }
  </div>
}

view FarewellMoves() {
  <div class="moves">
    <h2>"What to do next"</h2>
    if state.farewells_owed.is_empty() {
      <div class="done">"You’re done. There’s nobody left to write to."</div>
    } else {
      <ol>
        for owed in state.farewells_owed key owed.to.id {
          <li><a href="#message-{owed.to.id}">{wording.farewell(owed)}</a></li>
        }
      </ol>
    }
  </div>
}

view Request(to: Application, deadline: Day, children: view()) {
  live sent_on = to.sent_on(deadline)

  <li class.sent={@sent_on is not none}>
    <a href="#message-{to.id}">children()</a>
    if @sent_on is some(day) { " (sent on {days.short(day)})" }
  </li>
}

// The two requests: to her offer's employer for time, and to one that she prefers for speed.
import icons
import ../changes
import ../rules/advice
import ../rules/days { EnteredDay }
import ../rules/outbox
import ../rules/plan { Offer, Standing }
import ../rules/requests { Extension }
import ../rules/wording
import ../state
import ./editor
import ./letter { Letter, SentMark }
import ./message_card { MessageCard }
import ./signing
import ./stepper { Stepper }

pub view AskForTime(offer: Offer, asked: Extension) {
  live to = offer.application

  <MessageCard
    class="for-time"
    to={@to}
    outlook={:best_offer}
    icon={icons.hourglass}
    heading={advice.time_heading(offer, asked)}
  >
    <div class="why">
      for standing in state.to_hurry key standing.application.id {
        <p>"If they agree, {wording.effect(standing, asked.until)}"</p>
      }
      if wording.speeding_up(requests.must_speed_up(state.standings, asked), asked.until)
          is some(warning) {
        <p class="warning">{warning}</p>
      }
      if asked.extra_days() > requests.usual_extension_limit {
        <p>"Few employers will hold an offer for that long."</p>
      }
    </div>
    <NewDeadline offer={offer} wanted={asked.until}/>
    <Letter message={outbox.for_time(signing.signed, offer, asked)}>
      <SentMark to={@to} deadline={asked.until}/>
    </Letter>
  </MessageCard>
}

view NewDeadline(offer: Offer, wanted: EnteredDay) {
  <Stepper class="options" offer={offer} wanted={wanted}>
    <button class="small" on.click={editor.open_as_offer(offer.application, deadline: wanted)}>
      "They agreed…"
    </button>
    <button class="small" on.click={changes.mark_firm(offer)}>"They said no"</button>
    if state.suggested_deadline is some(suggested) and suggested != wanted {
      <button class="link" on.click={changes.want(offer.application.id, none)}>
        "Use the suggested {days.short(suggested)}"
      </button>
    }
  </Stepper>
}

pub view AskForSpeed(standing: Standing, deadline: EnteredDay) {
  live to = standing.application
  live worth_freeing = requests.day_worth_freeing(state.current, standing, deadline, state.today)

  <MessageCard
    class="for-speed"
    to={@to}
    outlook={standing.outlook}
    icon={icons.fast_forward}
    heading="Hurry {@to.employer}"
  >
    <div class="why"><p>{wording.reason(standing, deadline, state.today)}</p></div>
    if @worth_freeing is some(day) {
      <div class="options">
        <button class="small" on.click={changes.set_free(day, true)}>
          "Free up {days.medium(day)}"
        </button>
        "That day alone would bring them in on time."
      </div>
    }
    <Letter message={outbox.for_speed(signing.signed, @to, deadline, state.today)}>
      <SentMark to={@to} deadline={deadline}/>
    </Letter>
  </MessageCard>
}

// Whom to ask for time or for speed, with a draft for each.
import browser
import icons { Icon }
import ../changes
import ../rules/days { Day, EnteredDay }
import ../rules/farewells { Farewell }
import ../rules/outbox
import ../rules/plan { Offer, Standing }
import ../rules/requests { Extension }
import ../rules/wording
import ../state
import ./editor
import ./letter { ClosingMark, Letter, SentMark }
import ./text_box { TextBox }

// What's in "Sign as", until it's saved.
var typed_name: Text? = none

// The drafts follow her typing. If they only changed as she left the box, "Copy" would move out
// from under her press.
live signed = if @typed_name is some(name) { state.current.signed(name) } else { state.current }

fn save_name() {
  if @typed_name is some(name) { changes.sign(name) }
  @typed_name = none
}

pub view Messages() {
  <section id="messages" class="part">
    <header>
      <div>
        <h2>"Messages"</h2>
        <p>
          "The dates follow your board, and the names of the other employers on it are kept out. Check for nicknames yourself."
        </p>
      </div>
      <label>
        "Sign as"
        <TextBox
          autocomplete="name"
          placeholder="Your name"
          saved={state.current.signature}
          typed={@typed_name}
          on.type={@typed_name = value}
          on.save={save_name()}
        />
      </label>
    </header>
    if not state.last_letters.is_empty() {
      <div class="requests">
        for owed in state.last_letters key owed.to.id { <LastLetter owed={owed}/> }
      </div>
    } else if state.accepted is not none {
      <p class="nothing">"There’s nothing left to send."</p>
    } else if state.best_offer is some(offer)
        and (state.extension is not none or not state.to_hurry.is_empty()) {
      <div class="requests">
        if state.extension is some(asked) { <AskForTime offer={offer} asked={asked}/> }
        for standing in state.to_hurry key standing.application.id {
          <AskForSpeed standing={standing} deadline={offer.deadline}/>
        }
      </div>
    } else {
      <p class="nothing">
        "There’s nothing to send. Drafts appear when you hold an offer, and an employer you prefer might miss its deadline."
      </p>
    }
  </section>
}

view AskForTime(offer: Offer, asked: Extension) {
  live to = offer.application

  <article id="message-{@to.id}" class="request for-time paper" data-outlook="best_offer">
    <h3>
      <Icon name={icons.hourglass}/>
      "Ask {@to.employer} for {wording.more_days(asked.extra_days())}"
    </h3>
    <div class="why">
      for standing in state.to_hurry key standing.application.id {
        <p>"If they agree, {wording.effect(standing, asked.until)}"</p>
      }
      if wording.speeding_up(requests.must_speed_up(state.standings, asked), asked.until)
          is some(warning) {
        <p class="warning">{warning}</p>
      }
      if asked.extra_days() > requests.usual_extension_limit {
        <p>"Few employers will hold an offer for that long."</p>
      }
    </div>
    <NewDeadline offer={offer} wanted={asked.until}/>
    <Letter message={outbox.for_time(@signed, offer, asked)}>
      <SentMark to={@to} deadline={asked.until}/>
    </Letter>
  </article>
}

view NewDeadline(offer: Offer, wanted: EnteredDay) {
  var stepper: Element? = none
  var room_above = 0.0

  live id = offer.application.id
  live earlier = days.working_day_until(wanted - 1)
  live later = EnteredDay.of(days.working_day_from(wanted + 1))

  // The date is in sentences all over the page, which grow and shrink with it. So that her next
  // press lands on the same button, the page scrolls to make up for them, or at its top leaves
  // room.
  action step_to(day: EnteredDay?) {
    queue if running

    box = @stepper else panic("its button was pressed")
    top = box.get_bounding_client_rect().top
    changes.want(@id, day)
    await next_draw()
    scroll = window.scroll_y + box.get_bounding_client_rect().top - top - @room_above
    @room_above = max(0.0, -scroll)
    await next_draw()
    window.scroll_to(window.scroll_x, max(0.0, scroll))
  }

  <div class="options" style.margin-top="{@room_above}px">
    <div class="stepper" role="group" aria-label="New deadline" on.mount={@stepper = element}>
      <button
        class="ghost icon small"
        aria-label="Ask for less time"
        disabled={@earlier <= offer.deadline}
        on.click={step_to(@earlier)}
      >
        <Icon name={icons.minus}/>
      </button>
      <output>"Until {days.medium(wanted)}"</output>
      <button
        class="ghost icon small"
        aria-label="Ask for more time"
        disabled={@later is none}
        on.click={step_to(@later)}
      >
        <Icon name={icons.plus}/>
      </button>
    </div>
    <button class="small" on.click={editor.open_as_offer(offer.application, deadline: wanted)}>
      "They agreed…"
    </button>
    <button class="small" on.click={changes.mark_firm(offer)}>"They said no"</button>
    if state.suggested_deadline is some(suggested) and suggested != wanted {
      <button class="link" on.click={changes.want(@id, none)}>
        "Use the suggested {days.short(suggested)}"
      </button>
    }
  </div>
}

view AskForSpeed(standing: Standing, deadline: EnteredDay) {
  live to = standing.application
  live worth_freeing = requests.day_worth_freeing(state.current, standing, deadline, state.today)

  <article id="message-{@to.id}" class="request for-speed paper" data-outlook={standing.outlook}>
    <h3><Icon name={icons.fast_forward}/>"Hurry {@to.employer}"</h3>
    <div class="why"><p>{wording.reason(standing, deadline)}</p></div>
    if @worth_freeing is some(day) {
      <div class="options">
        <button class="small" on.click={changes.set_free(day, true)}>
          "Free up {days.medium(day)}"
        </button>
        "That day alone would bring them in on time."
      </div>
    }
    <Letter message={outbox.for_speed(@signed, @to, deadline, state.today)}>
      <SentMark to={@to} deadline={deadline}/>
    </Letter>
  </article>
}

view LastLetter(owed: Farewell) {
  live outlook: plan.Outlook = if owed.deadline is none { :to_withdraw } else { :to_decline }

  <article id="message-{owed.to.id}" class="request farewell paper" data-outlook={@outlook}>
    <h3><Icon name={icons.door_open}/>{wording.farewell(owed)}</h3>
    <Letter message={outbox.for_farewell(@signed, owed, state.today)}>
      <ClosingMark to={owed.to}/>
    </Letter>
  </article>
}

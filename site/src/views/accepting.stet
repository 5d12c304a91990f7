// The dialog in which she accepts an offer.
import widgets/dialog
import ../changes
import ../rules/application { Application }
import ../rules/outbox
import ../rules/plan
import ../rules/wording
import ../state
import ./letter { Letter }

// The offer, as it was when the dialog opened.
var opened: Application? = none

pub fn open(offer: Application) { @opened = offer }

pub view Accepting() {
  if @opened is some(offer) { <Acceptance offer={offer}/> }
}

view Acceptance(offer: Application) {
  var was_refused = false

  live title = "Accept the offer from {offer.employer}"
  live preferred = plan.still_preferred(state.current, offer, state.today)

  fn record() {
    if changes.accept(offer) { @opened = none } else { @was_refused = true }
  }

  <dialog.Dialog class="accepting" aria-label={@title} on.close={@opened = none}>
    <div class="stack">
      // It would otherwise start in the box for her line, with a phone's keyboard over the draft.
      <h2 tabindex="-1" autofocus>{@title}</h2>
      // She's told at once, and isn't given a draft that she shouldn't send.
      if state.current.obstacle_to_accepting(offer) is some(obstacle) {
        <p class="alert danger" role="alert">
          if @was_refused { "That wasn’t recorded. " }
          {wording.refusal(obstacle, offer.employer)}
        </p>
      } else if state.current.find(offer.id) is some(latest) {
        if wording.giving_up(@preferred) is some(warning) { <p class="alert warning">{warning}</p> }
        <Letter message={outbox.for_accepting(state.current, latest)}/>
        <p class="muted">"Nothing changes here until you say that you’ve accepted."</p>
      }
      // The form holds no field, so that Enter in the box for her line can never accept.
      <form on.submit={record()}>
        <footer>
          <button type="button" on.click={@opened = none}>"Cancel"</button>
          <button class="primary">"I’ve accepted"</button>
        </footer>
      </form>
    </div>
  </dialog.Dialog>
}

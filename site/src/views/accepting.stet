// The dialog in which she accepts an offer.
import widgets/dialog
import ../changes
import ../rules/application { Application }
import ../rules/outbox
import ../rules/plan
import ../rules/wording
import ../state
import ./letter { Letter }

// The offer, as it was when the dialog opened.
var opened: Application? = none

pub fn open(offer: Application) { @opened = offer }

pub view Accepting() {
  if @opened is some(offer) { <Acceptance offer={offer}/> }
}

view Acceptance(offer: Application) {
  var was_refused = false

  live title = "Accept the offer from {offer.employer}"
  live preferred = plan.still_preferred(state.current, offer, state.today)

  fn record() {
    if changes.accept(offer) { @opened = none } else { @was_refused = true }
  }

  <dialog.Dialog class="accepting" aria-label={@title} on.close={@opened = none}>
    // It isn't a form, so that Enter in a field can never accept.
    <div class="stack">
      <h2>{@title}</h2>
      // She's told at once, and isn't given a draft that she shouldn't send.
      if state.current.obstacle_to_accepting(offer) is some(obstacle) {
        <p class="alert danger" role="alert">
          if @was_refused { "That wasn’t recorded. " }
          {wording.refusal(obstacle, offer.employer)}
        </p>
      } else if state.current.find(offer.id) is some(latest) {
        if wording.giving_up(@preferred) is some(warning) { <p class="alert warning">{warning}</p> }
        <Letter message={outbox.for_accepting(state.current, latest)}/>
        <p class="muted">"Nothing changes here until you say that you’ve accepted."</p>
      }
      <footer class="row">
        <button type="button" on.click={@opened = none}>"Cancel"</button>
        <button type="button" class="primary" on.click={record()}>"I’ve accepted"</button>
      </footer>
    </div>
  </dialog.Dialog>
}

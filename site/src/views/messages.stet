// The section that holds her drafts: the requests until she accepts an offer, and then the
// farewells.
import ../state
import ./asking { AskForSpeed, AskForTime }
import ./farewell_letter { FarewellLetter }
import ./signing { SignAs }

pub view Messages() {
  <section id="messages" class="part">
    <header>
      <div>
        <h2>"Messages"</h2>
        <p>
          "The dates follow your board, and the names of the other employers on it are kept out. Check for nicknames yourself."
        </p>
      </div>
      <SignAs/>
    </header>
    if not state.farewells_owed.is_empty() {
      <div class="requests">
        for owed in state.farewells_owed key owed.to.id { <FarewellLetter owed={owed}/> }
      </div>
    } else if state.accepted is not none {
      <p class="nothing">"There’s nothing left to send."</p>
    } else if state.best_offer is some(offer)
        and (state.extension is not none or not state.to_hurry.is_empty()) {
      <div class="requests">
        if state.extension is some(asked) { <AskForTime offer={offer} asked={asked}/> }
        for standing in state.to_hurry key standing.application.id {
          <AskForSpeed standing={standing} deadline={offer.deadline}/>
        }
      </div>
    } else {
      <p class="nothing">
        "There’s nothing to send. Drafts appear when you hold an offer, and an employer you prefer might miss its deadline."
      </p>
    }
  </section>
}

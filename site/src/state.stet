// The board, as it's saved in this browser, and all that follows from it today.
import locale
import storage
import extra/undo
import widgets/toasts
import ./rules/board { Board }
import ./rules/days { EnteredDay }
import ./rules/example
import ./rules/farewells
import ./rules/plan
import ./rules/requests
import ./rules/sharing

pub var today = local_day()

var history = undo.History<Board>.new(max_steps: 100)

// The example stands in until something is saved.
live slot = storage.slot("board", example.on(@today), on.outside_change: forget_history())

pub live current = @slot.value
pub live is_unreadable = @slot.is_unreadable
pub live can_undo = @history.can_undo()
pub live can_redo = @history.can_redo()
pub live standings = plan.standings(@current, @today)
pub live best_offer = plan.best_offer(@current, @today)
pub live accepted = @current.accepted()
pub live farewells_owed = farewells.owed(@current, @today)
pub live open_days = @current.open_days()
pub live to_hurry = @standings.filter(it => it.outlook.needs_hurry)
pub live shared_days = sharing.shared_days(@standings, @open_days, @today)

pub live suggested_deadline = if @best_offer is some(offer) {
  requests.suggested_deadline(@standings, offer.deadline)
} else {
  none
}

pub live extension = if @best_offer is some(offer) {
  requests.extension(offer, @standings)
} else {
  none
}

fn local_day() -> EnteredDay {
  (locale.local_date(Clock.now()) else panic("the clock is outside the calendar")).day_number()
}

// A tab that's left open overnight mustn't go on showing yesterday's verdicts.
task follow_the_date {
  loop {
    await sleep(10s)
    @today = local_day()
  }
}

// Saves a change, as one step that can be undone, and shows its notice if it has one.
pub fn change<R: Owned>(make_change: pure fn(edit Board) -> R, notice: Str? = none) -> R {
  (before, outcome) = @slot.change(saved => {
    unchanged = copy saved
    (unchanged, make_change(edit saved))
  })

  offer_undo.stop()
  if before != @current {
    @history.record(before)
    if notice is some(text) { offer_undo(text) }
  } else if notice is some(text) {
    toasts.show(text)
  }

  outcome
}

// Any later change takes the notice away, so that its button can't undo the wrong thing.
pub action offer_undo(notice: Str) {
  restart if running

  if await toasts.show_with_button(notice, "Undo") { step_back() }
}

pub fn step_back() {
  var restored = copy @current
  if @history.undo(edit restored) { @slot.set(restored) }
  offer_undo.stop()
}

pub fn step_forward() {
  var restored = copy @current
  if @history.redo(edit restored) { @slot.set(restored) }
}

// Undo would otherwise erase what another tab has saved.
fn forget_history() {
  @history.clear()
  offer_undo.stop()
}

// The board, as it's saved in this browser, and all that follows from it today.
import locale
import storage
import ./rules/board { Board }
import ./rules/days { EnteredDay }
import ./rules/example
import ./rules/plan

pub var today = local_day()

live slot = storage.slot("board", Board())

// The example stands in until something is saved.
pub live current = @slot.found else example.on(@today)
pub live standings = plan.standings(@current, @today)
pub live best_offer = plan.best_offer(@current, @today)
pub live open_days = @current.open_days()

fn local_day() -> EnteredDay {
  (locale.local_date(Clock.now()) else panic("the clock is outside the calendar")).day_number()
}

// A tab that's left open overnight mustn't go on showing yesterday's verdicts.
task follow_the_date {
  loop {
    await sleep(10s)
    @today = local_day()
  }
}

// Each thing that she can do to the board.
import ./rules/application { Application }
import ./rules/days { Day, Weekday }
import ./state

pub fn set_free(day: Day, is_free: Bool) {
  state.change(board => board.calendar.set_free(day, is_free))
}

pub fn set_usual(weekday: Weekday, is_free: Bool) {
  state.change(board => board.calendar.set_usual(weekday, is_free))
}

pub fn save(application: Application, original: Application, place: Size?) {
  state.change(board => board.put(application, original, place))
}

pub fn delete(application: Application) {
  state.change(board => board.remove(application.id))
  state.offer_undo("Deleted {application.employer}.")
}

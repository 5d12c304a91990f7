// Each thing that she can do to the board.
import clock
import ./rules/application { Application }
import ./rules/board { Board }
import ./rules/days { Day, EnteredDay, Weekday }
import ./rules/lines { Line, Purpose }
import ./rules/plan { Offer }
import ./rules/steps { Stage }
import ./state

pub fn set_free(day: Day, is_free: Bool) {
  state.change(board => board.calendar.set_free(day, is_free))
}

pub fn set_usual(weekday: Weekday, is_free: Bool) {
  state.change(board => board.calendar.set_usual(weekday, is_free))
}

// Returns false if it's refused. That goes by the newest saved board, and not by what was drawn.
pub fn save(application: Application, original: Application?, place: Size?) -> Bool {
  stamp = new_stamp()
  state.change(board => board.save(application, original, place, stamp))
}

pub fn delete(application: Application) {
  state.change(board => board.remove(application), notice: "Deleted {application.employer}.")
}

pub fn rank(id: Int, place: Size) { state.change(board => board.rank(id, place)) }

pub fn move(application: Application, stage: Stage) {
  today = state.today
  state.change(
    board => board.move(application.id, stage, today),
    notice: "Moved {application.employer} to {stage.label}.",
  )
}

pub fn finish_step(application: Application) {
  today = state.today
  state.change(
    board => board.finish_step(application.id, today),
    notice: "{application.remaining[0].kind.label} done for {application.employer}.",
  )
}

pub fn sign(name: Str) { state.change(board => board = board.signed(name)) }

pub fn want(id: Int, deadline: EnteredDay?) { change_one(id, it => it.wanted = deadline) }

pub fn mark_sent(id: Int, deadline: EnteredDay, is_sent: Bool) {
  day = if is_sent { some(state.today) } else { none }
  change_one(id, it => it.mark_sent(deadline, day))
}

pub fn write_line(to: Application, purpose: Purpose, line: Line) {
  state.change(board => board.write_line(to, purpose, line))
}

pub fn mark_firm(offer: Offer) {
  state.change(
    board => board.amend(offer.application.id, it => it.mark_firm(offer.deadline)),
    notice: "Marked {offer.application.employer}’s deadline as firm.",
  )
}

pub fn unmark_firm(id: Int) { change_one(id, it => it.is_firm = false) }

// Returns false if it's refused. That goes by the newest saved board, and not by what was drawn.
pub fn accept(offer: Application) -> Bool {
  state.change(board => board.accept(offer))
  state.current.obstacle_to_accepting(offer) is none
}

pub fn take_back_acceptance(job: Application) {
  state.change(
    board => board.amend(job.id, it => it.take_back_acceptance()),
    notice: "The offer from {job.employer} is no longer marked as accepted.",
  )
}

pub fn let_go(application: Application) {
  today = state.today
  state.change(
    board => board.let_go(application.id, today),
    notice: "Moved {application.employer} to Closed.",
  )
}

pub fn replace_board(other: Board, notice: Str) {
  stamp = new_stamp()
  state.change(board => board.replace_with(other, stamp), notice: notice)
}

fn new_stamp() -> Int { clock.random_id(Int.max_value()) }

fn change_one(id: Int, make_change: pure fn(edit Application)) {
  state.change(board => board.amend(id, make_change))
}

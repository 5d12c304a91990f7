// Everything that the job seeker has entered.
import json { Json }
import unicode
import ./application { Application }
import ./calendar { Calendar }
import ./days { Day, EnteredDay }
import ./lines { Line, Lines, Purpose }
import ./steps { Stage }

const example_signature = "Maya Okafor"

// Why an offer can't be accepted.
pub type Obstacle = removed | not_an_offer | accepted_another(employer: Text)

pub type Board {
  // In order of preference, with her favorite first.
  pub readonly applications: List<Application>,
  pub calendar: Calendar = Calendar {},
  // The name that signs her messages.
  pub signature: Text = "",
  // Whether every application is made up. Only `leave_example` turns this off.
  pub readonly is_example: Bool = false,
}
  // allow(slow-guard): One person has a few hundred applications at most.
  claim every i in 0..@applications.size {
    every j in 0..i { @applications[i].id != @applications[j].id }
  }
  // She never holds two jobs.
  claim @applications.count(it => it.is_accepted()) <= 1

pub Board is Json

pub fn Board.new() -> Board { Board { applications: [] } }

pub fn Board.empty_example() -> Board {
  Board { applications: [], signature: example_signature, is_example: true }
}

// Whether she'd lose anything if this board were replaced. The example is only there to play with,
// but a name that she has signed it with is hers.
pub fn Board.has_own_work(self) -> Bool {
  claim result or @is_example or self == Board()
  claim result or @signature.is_empty() or @signature == example_signature

  if @is_example {
    not @signature.is_empty() and @signature != example_signature
  } else {
    self != Board()
  }
}

pub fn tidied_name(typed: Str) -> Text { unicode.trim(typed) }

pub fn Board.signed(take self, name: Str) -> Board {
  Board { ..self, signature: tidied_name(name) }
}

fn Board.position_of(self, id: Int) -> Size? { @applications.find_where(it => it.id == id) }

pub fn Board.find(self, id: Int) -> read Application? { @applications[try @position_of(id)] }

spec fn is_the_one(it: Application, opened: Application) -> Bool {
  it.id == opened.id and it.stamp == opened.stamp and it.employer == opened.employer
}

// Where the application that she opened is in her ranking now. It's none if another tab has renamed
// or removed it since.
pub fn Board.place_of(self, opened: Application) -> Size? {
  claim result == @applications.find_where(it => is_the_one(it, opened))

  @applications.find_where(it => it.is_same_as(opened))
}

pub fn Board.accepted(self) -> read Application? {
  claim (result is none) == every it in @applications { not it.is_accepted() }
  claim if result is some(job) { @applications.has(job) and job.is_accepted() }

  @applications.first_where(it => it.is_accepted())
}

spec fn Board.has_same_settings(self, other: Board) -> Bool {
  identical(@calendar, other.calendar)
    and @signature == other.signature
    and @is_example == other.is_example
}

// Whether the ranking, the settings and every application but this one are as they were `before`.
spec fn Board.differs_only_in(self, id: Int, before: Board) -> Bool {
  @has_same_settings(before)
    and @applications.size == before.applications.size
    and every i, was in before.applications {
      if was.id == id { @applications[i].id == id } else { @applications[i] == was }
    }
}

// Adds an application as her last choice, and returns the id that it's given.
pub fn Board.add(edit self, application: Application) -> Int {
  proved require not application.is_accepted() or @accepted() is none
  claim @applications == old @applications + [Application { ..application, id: result }]
  claim @has_same_settings(old self)

  // A backup may have any ids, including the largest.
  var id = (@applications.map(it => it.id).max() else 0).checked_add(1) else 1
  while @applications.any(it => it.id == id) { id += 1 }
  @applications.push(Application { ..application, id })
  id
}

// Replaces the application that has the same id, unless it has been removed.
pub fn Board.update(edit self, application: Application) {
  proved require not application.is_accepted()
    or (@accepted()?.id else application.id) == application.id
  claim @differs_only_in(application.id, old self)
  claim every it in @applications { it.id != application.id or it == application }

  position = @position_of(application.id) else return
  @applications[position] = application
}

// Changes one application, unless it has been removed. No change can reach another by its id.
pub fn Board.amend(edit self, id: Int, make_change: pure fn(edit Application)) {
  claim @differs_only_in(id, old self)

  var changed = copy (@find(id) else return)
  make_change(edit changed)
  @update(Application { ..changed, id })
}

pub fn Board.move(edit self, id: Int, stage: Stage, today: EnteredDay) {
  require stage != :offer
  claim @differs_only_in(id, old self)
  claim every i, was in old @applications {
    if was.id == id { application.is_moved(was, @applications[i], stage, today) }
  }

  @amend(id, it => it.move_to(stage, today))
}

pub fn Board.finish_step(edit self, id: Int, today: EnteredDay) {
  claim @differs_only_in(id, old self)
  claim every i, was in old @applications {
    if was.id == id { application.is_ticked_off(was, @applications[i], today) }
  }

  @amend(id, it => it.finish_step(today))
}

// `offer` is as it was when she began to accept it. Another tab may have changed anything since.
pub fn Board.obstacle_to_accepting(self, offer: Application) -> Obstacle? {
  claim (result is none)
    == ((any it in @applications { is_the_one(it, offer) and it.status is :offered(_) })
      and every it in @applications { it.id == offer.id or not it.is_accepted() })

  place = @place_of(offer) else return :removed
  if @applications[place].status is not :offered(_) { return :not_an_offer }
  if @accepted() is some(job) and job.id != offer.id { return :accepted_another(job.employer) }
  none
}

// It changes nothing if there's an obstacle. An expired offer has none, since she may have phoned.
pub fn Board.accept(edit self, offer: Application) {
  spec is_allowed = (old self).obstacle_to_accepting(offer) is none
  claim @differs_only_in(offer.id, old self)
  claim every i, was in old @applications {
    @applications[i]
      == if is_allowed and was.id == offer.id {
        Application { ..was, choice: :accepted }
      } else {
        was
      }
  }

  if @obstacle_to_accepting(offer) is none and @place_of(offer) is some(place) {
    @update(Application { ..@applications[place], choice: :accepted })
  }
}

// Closes an application that she has sent her farewell to, unless another tab has taken the
// acceptance back.
pub fn Board.let_go(edit self, id: Int, today: Day) {
  claim @differs_only_in(id, old self)
  claim every i, was in old @applications {
    if was.id == id and (old self).accepted() is not none {
      application.is_let_go(was, @applications[i], today)
    } else {
      @applications[i] == was
    }
  }

  if @accepted() is not none { @amend(id, it => it.let_go(today)) }
}

// `to` is as it was when she wrote the line. If that has gone, nobody else gets it.
pub fn Board.write_line(edit self, to: Application, purpose: Purpose, line: Line) {
  claim @differs_only_in(to.id, old self)
  claim every i, was in old @applications {
    @applications[i]
      == if is_the_one(was, to) {
        Application { ..was, lines: was.lines.with_line(purpose, line) }
      } else {
        was
      }
  }

  saved = @applications[@place_of(to) else return]
  @update(Application { ..saved, lines: saved.lines.with_line(purpose, line) })
}

// What a form adds is a new application, even if she made it by renaming one of the example's. So
// it isn't accepted, and no line was written for it.
spec fn as_added(it: Application, id: Int, stamp: Int) -> Application {
  choice = if it.is_accepted() { none } else { it.choice }
  Application { ..it, id, stamp, choice, lines: Lines {} }
}

fn Board.put_new(edit self, application: Application, place: Size?, stamp: Int) {
  spec now_at = min(place else (old @applications).size, (old @applications).size)
  claim @applications.size == (old @applications).size + 1
    and @applications.without(now_at) == old @applications
  claim @applications[now_at] == as_added(application, @applications[now_at].id, stamp)
  claim @has_same_settings(old self)

  var added = Application { ..application, stamp, lines: Lines {} }
  added.take_back_acceptance()
  id = @add(added)
  if place is some(chosen) { @rank(id, chosen) }
}

// Makes a form's changes to the application that it was opened on, which is `at` in her ranking.
fn Board.put_changes(
  edit self,
  at: Size,
  application: Application,
  original: Application,
  place: Size?,
) {
  proved require at < @applications.size and is_the_one(@applications[at], original)

  spec was = (old @applications)[at]
  spec now_at = min(place else at, (old @applications).size - 1)
  claim @applications.size == (old @applications).size
    and @applications.without(now_at) == (old @applications).without(at)
  claim @applications[now_at] == was.with_changes(original, application)
  claim @has_same_settings(old self)

  // A form that she didn't change undoes nothing that another tab has saved since it opened.
  claim if application == original { @applications[now_at] == was }

  // Whatever else she changed, it never makes or unmakes an offer unless she changed that.
  claim if application.status == original.status { @applications[now_at].status == was.status }

  @update(@applications[at].with_changes(original, application))
  if place is some(chosen) { @rank(original.id, chosen) }
}

// Makes the example her own board. Only her free days are kept, and a name that she signed it with.
fn Board.leave_example(edit self) {
  claim @applications.is_empty() and not @is_example and identical(@calendar, old @calendar)
  claim @signature == if old @signature == example_signature { "" } else { old @signature }

  if @signature == example_signature { @signature = "" }
  @applications.clear()
  @is_example = false
}

spec fn Board.place_opened(self, original: Application?) -> Size? {
  @applications.find_where(it => original is some(opened) and is_the_one(it, opened))
}

spec fn Board.takes_form(self, original: Application?) -> Bool {
  original is none or @place_opened(original) is not none
}

// Saves her form, which was opened on `original`, or on nothing if it's for a new application. It
// returns false if that has since been renamed or removed. `stamp` is newly drawn, for the
// application to have if it's added.
pub fn Board.save(
  edit self,
  typed: Application,
  original: Application?,
  place: Size?,
  stamp: Int,
) -> Bool {
  // It never brings back or copies an application that has been renamed or removed.
  claim result == (old self).takes_form(original)
  claim result or identical(self, old self)
  claim original is none or @applications.size <= (old @applications).size

  if original is some(opened) {
    at = @place_of(opened) else return false
    is_made_her_own = @is_example and typed.employer != opened.employer
    if not is_made_her_own {
      @put_changes(at, typed, opened, place)
      return true
    }
  }

  if @is_example { @leave_example() }
  @put_new(typed, place, stamp)
  true
}

// The three proofs below are about the whole of `save`, whichever way it goes.
fn Board.after_saving(
  self,
  typed: Application,
  original: Application?,
  place: Size?,
  stamp: Int,
) -> Board {
  var after = self
  _ = after.save(typed, original, place, stamp)
  after
}

pub proof fn saving_leaves_the_rest_alone(
  before: Board,
  typed: Application,
  original: Application?,
  place: Size?,
  stamp: Int,
) {
  spec after = before.after_saving(typed, original, place, stamp)
  claim identical(after.calendar, before.calendar)

  // Unless it clears the example, the others stay as they were, and in their order.
  spec was_at = before.place_opened(original)
  spec others = if was_at is some(at) {
    before.applications.without(at)
  } else {
    before.applications
  }

  claim if before.takes_form(original) and after.is_example == before.is_example {
    after.has_same_settings(before)
      and after.applications.size == others.size + 1
      and after.applications.without(min(place else (was_at else others.size), others.size))
        == others
  }
}

pub proof fn saving_hands_nothing_on(
  before: Board,
  typed: Application,
  original: Application?,
  place: Size?,
  stamp: Int,
) {
  spec after = before.after_saving(typed, original, place, stamp)

  // Whatever it adds has the new stamp, so no form that's already open can take it for its own.
  claim every it in after.applications {
    it.stamp == stamp
      or any was in before.applications { was.id == it.id and was.stamp == it.stamp }
  }

  // It accepts nothing.
  claim every it in after.applications {
    if it.is_accepted() {
      any was in before.applications { was.id == it.id and was.is_accepted() }
    }
  }

  // No application gets another's lines.
  claim every it in after.applications {
    it.lines == Lines {} or any was in before.applications {
      was.id == it.id and was.stamp == it.stamp and was.lines == it.lines
    }
  }
}

pub proof fn her_own_employer_ends_the_example(
  before: Board,
  typed: Application,
  original: Application?,
  place: Size?,
  stamp: Int,
) {
  spec after = before.after_saving(typed, original, place, stamp)
  claim if before.takes_form(original) {
    after.is_example == (before.is_example and original?.employer == typed.employer)
  }

  // Nothing of her own joins the example, where it would be cleared away with the rest.
  claim if after.is_example {
    every it in after.applications {
      any was in before.applications { was.employer == it.employer }
    }
  }

  // Nothing that's made up is left to pass for real, least of all an offer.
  claim if before.is_example and not after.is_example {
    after.applications.size == 1
      and after.applications[0] == as_added(typed, after.applications[0].id, stamp)
      and after.signature != example_signature
  }
}

pub fn Board.remove(edit self, unwanted: Application) {
  claim @applications == (old @applications).filter(it => not is_the_one(it, unwanted))
  claim @has_same_settings(old self)

  place = @place_of(unwanted) else return
  _ = @applications.remove(place)
}

// Puts a backup, the example or a blank board in this one's place. An application with no stamp
// could pass for one that a form has open, so it's given `stamp`, unless it's already here.
pub fn Board.replace_with(edit self, other: Board, stamp: Int) {
  claim @has_same_settings(other) and @applications.size == other.applications.size
  claim every i, given in other.applications {
    is_known = given.stamp is not none or (old @applications).has(given)
    @applications[i] == if is_known { given } else { Application { ..given, stamp } }
  }

  applications = other.applications.map(it => {
    if it.stamp is none and not @applications.has(it) { Application { ..it, stamp } } else { it }
  })

  self = Board { ..other, applications }
}

// Moves an application to a place in her ranking, where 0 is the favorite.
pub fn Board.rank(edit self, id: Int, place: Size) {
  claim is_permutation(@applications, old @applications)
  claim @has_same_settings(old self)

  // It lands where she put it, and the others keep their order.
  claim if (old @applications).find_where(it => it.id == id) is some(from) {
    to = min(place, @applications.size - 1)
    @applications[to] == (old @applications)[from]
      and @applications.without(to) == (old @applications).without(from)
  } else {
    @applications == old @applications
  }

  position = @position_of(id) else return
  moved = @applications.remove(position)
  @applications.insert(min(place, @applications.size), moved)
}

// Whether any employer that's still open has a call or an interview booked for this day.
pub spec fn Board.is_booked(self, day: Day) -> Bool {
  any application in @applications {
    application.status == :open and any step in application.remaining {
      step.kind.is_meeting and step.booked is some(booked) and booked == day
    }
  }
}

// The days that are left for new interviews. A meeting that's booked takes its whole day.
pub fn Board.open_days(self) -> Calendar {
  claim every day: Day {
    result.is_free(day) == (@calendar.is_free(day) and not @is_booked(day))
  }

  var open = @calendar
  for day in @booked_days() { open.set_free(day, false) }
  open
}

pub fn Board.booked_days(self) -> List<Day> {
  claim every day: Day { result.has(day) == @is_booked(day) }

  var booked = List<Day>()
  for application in @applications {
    if application.status != :open { continue }
    for step in application.remaining {
      if step.kind.is_meeting and step.booked is some(day) { booked.push(day) }
    }
  }

  booked
}

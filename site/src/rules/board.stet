// Everything that the job seeker has entered.
import json { Json }
import ./application { Application }
import ./calendar { Calendar }
import ./days { Day }

pub const example_signature = "Maya Okafor"

pub type Board {
  // In order of preference, with her favorite first.
  pub readonly applications: List<Application>,
  pub calendar: Calendar = Calendar {},
  // The name that signs her messages.
  pub signature: Text = "",
  pub is_example: Bool = false,
}
  // allow(slow-guard): One person has a few hundred applications at most.
  claim every i in 0..@applications.size {
    every j in 0..i { @applications[i].id != @applications[j].id }
  }

pub Board is Json

pub fn Board.new() -> Board { Board { applications: [] } }

// Makes the example her own. Its made-up name mustn't go on to sign her messages.
pub fn Board.adopt(edit self) {
  if @is_example and @signature == example_signature { @signature = "" }
  @is_example = false
}

pub fn Board.position_of(self, id: Int) -> Size? { @applications.find_where(it => it.id == id) }

pub fn Board.find(self, id: Int) -> read Application? { @applications[try @position_of(id)] }

// Adds an application as her last choice, and returns the id that it's given.
pub fn Board.add(edit self, application: Application) -> Int {
  id = (@applications.map(it => it.id).max() else 0) + 1
  @applications.push(Application { ..application, id })
  id
}

// Replaces the application that has the same id, unless it has been removed.
pub fn Board.update(edit self, application: Application) {
  position = @position_of(application.id) else return
  @applications[position] = application
}

// Saves a form's application in place of the one that it was opened on. If another tab has removed
// that, or has given its id to another employer, it's added instead, so that nobody's work is lost.
pub fn Board.put(edit self, application: Application, original: Application, place: Size?) {
  var id = original.id
  if @find(id)?.employer == original.employer {
    @update(application)
  } else {
    id = @add(application)
  }

  if place is some(chosen) { @rank(id, chosen) }
}

pub fn Board.remove(edit self, id: Int) {
  position = @position_of(id) else return
  _ = @applications.remove(position)
}

// Moves an application to a place in her ranking, where 0 is the favorite.
pub fn Board.rank(edit self, id: Int, place: Size) {
  claim is_permutation(@applications, old @applications)

  position = @position_of(id) else return
  moved = @applications.remove(position)
  @applications.insert(min(place, @applications.size), moved)
}

// Whether any employer that's still open has a call or an interview booked for this day.
pub spec fn Board.is_booked(self, day: Day) -> Bool {
  any application in @applications {
    application.status == :open and any step in application.remaining {
      step.kind.is_meeting and step.booked is some(booked) and booked == day
    }
  }
}

// The days that are left for new interviews. A meeting that's booked takes its whole day.
pub fn Board.open_days(self) -> Calendar {
  claim every day: Day {
    result.is_free(day) == (@calendar.is_free(day) and not @is_booked(day))
  }

  var open = @calendar
  for day in @booked_days() { open.set_free(day, false) }
  open
}

pub fn Board.booked_days(self) -> List<Day> {
  claim every day: Day { result.has(day) == @is_booked(day) }

  var booked = List<Day>()
  for application in @applications {
    if application.status != :open { continue }
    for step in application.remaining {
      if step.kind.is_meeting and step.booked is some(day) { booked.push(day) }
    }
  }

  booked
}

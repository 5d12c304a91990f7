import ./application { Application }
import ./board { Board }
import ./days { EnteredDay }
import ./steps { Step }

// A day of March 2027. The 1st is a Monday, and is today in page tests. The 32nd is April 1.
pub fn march(day: Int) -> EnteredDay { 20_877 + day }

// An open application whose wait began on March 1.
pub fn waiting(employer: Str, remaining: List<Step>) -> Application {
  Application { employer, since: march(1), remaining }
}

pub fn deciding(employer: Str, shortest: Int, longest: Int) -> Application {
  waiting(employer, [Step(:decision, shortest, longest)])
}

pub fn promising(application: Application, day: EnteredDay) -> Application {
  Application { ..application, promised: day }
}

pub fn offered(employer: Str, deadline: EnteredDay) -> Application {
  Application { ..deciding(employer, 0, 0), status: :offered(deadline) }
}

pub fn accepted(employer: Str, deadline: EnteredDay) -> Application {
  Application { ..offered(employer, deadline), choice: :accepted }
}

// The end of a search, with three offers that she can still accept and one that has expired.
pub fn six_employers() -> List<Application> {
  [
    waiting("Acme", [Step(:interview, 1, 2, booked: march(4)), Step(:decision, 5, 24)]),
    offered("Borealis", march(19)),
    offered("Cobalt", march(12)),
    offered("Dynamo", march(5)),
    offered("Evergreen", march(-2)),
    Application { ..deciding("Fathom", 1, 2), role: "Designer, ex-Cobalt" },
  ]
}

// The ids count from 1, in order of preference.
pub fn board_of(applications: [Application]) -> Board {
  var board = Board()
  for application in applications { _ = board.add(application) }
  board
}

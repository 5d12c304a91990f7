// The board that a first visit shows. Its dates follow today, so that it always tells the same
// story: her third choice has made an offer, and her favorite is still interviewing.
import ./application { Application }
import ./board { Board }
import ./days { EnteredDay }
import ./steps { Step }

pub fn on(today: EnteredDay) -> Board {
  var made = Board.empty_example()
  made.calendar.usual = [2, 4]
  for it in applications(today) { _ = made.add(it) }
  made
}

fn applications(today: EnteredDay) -> List<Application> {
  [
    Application {
      employer: "Halcyon Labs",
      role: "Senior Product Designer",
      contact: "Priya",
      since: today,
      remaining: [Step(:interview, 1, 3), Step(:final_round, 1, 2), Step(:decision, 1, 6)],
    },
    Application {
      employer: "Juniper Health",
      role: "Design Lead",
      contact: "Tom",
      since: today - 3,
      remaining: [Step(:decision, 4, 9)],
    },
    Application {
      employer: "Marlow Bank",
      role: "Product Designer",
      contact: "Daniel",
      status: :offered(days.working_day_from(today + 9)),
      since: today,
    },
    Application {
      employer: "Tern Travel",
      role: "UX Designer",
      since: today - 1,
      remaining: [Step(:call, 2, 4), Step(:interview, 3, 6), Step(:decision, 2, 6)],
    },
    Application { employer: "Copperleaf", role: "Interaction Designer", since: today - 10 },
    Application { employer: "Northgate", role: "Service Designer", status: :closed, since: today },
  ]
}

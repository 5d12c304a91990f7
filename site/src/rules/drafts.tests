import ./application { Application }
import ./helpers { board_of, deciding, march, offered }
import ./plan { Offer }

fn until_the_15th() -> Extension {
  var application = offered("Acme", march(10))
  application.mark_sent(march(15), march(1))
  requests.extension(Offer { place: 0, application, deadline: march(10) }, [])
    else panic("the 15th is after the 10th")
}

fn every_draft(details: Details) -> Text {
  time = ask_for_time(details, until_the_15th())
  speed = ask_for_speed(details, march(10), [march(2)], march(1))
  var all: List<Draft> = [time, speed, accept(details)]
  for recipient in Recipient.all {
    all.push(farewell(details, :decline(march(10)), recipient, []))
    all.push(farewell(details, :withdraw, recipient, [march(2)]))
  }

  all.map(it => "{it.subject} {it.body()}").join(" ")
}

test "the days offered start tomorrow, and end before the deadline" {
  expect days_to_offer(Calendar { usual: [1, 3] }, march(10), march(1)) == [march(3), march(8)]
  expect days_to_offer(Calendar {}, march(20), march(1)).size == 4
  expect days_to_offer(Calendar {}, march(1), march(1)) == []
}

test "a free weekend isn't offered if she wants the answer by the Friday" {
  expect days_to_offer(Calendar { usual: [5, 6, 7] }, march(8), march(1)) == [march(5)]
}

test "a draft still reads well with every detail withheld" {
  var board = board_of([
    Application {
      ..deciding("Apple Bank", 1, 2),
      role: "Apple Pay lead",
      contact: "Jo (ex-Apple)",
    },
    deciding("Apple", 1, 2),
  ])
  board.signature = "Fiona Apple"
  draft = ask_for_time(discretion.details_for(board.applications[0], board), until_the_15th())
  expect draft.subject == "Timing of my decision"
  expect draft.body()
    .starts_with("Hello,\n\nThank you again for offering me the position on your team.")
  expect draft.body().ends_with("\n\nThank you.")
}

test "a second application to the same employer doesn't hide its name" {
  board = board_of([deciding("Acme", 1, 2), deciding("ACME", 1, 2)])
  expect every_draft(discretion.details_for(board.applications[0], board)).contains("at Acme")
}

type Name = acme | borealis | cobalt
data Typed { employer: Name, role: Name, contact: Name }

test "no draft names another employer, wherever she typed its name" (
  entered: List<Typed>,
  signature: Name,
) {
  var board = board_of(entered.map(it => Application {
    ..deciding("{it.employer.name} Ltd", 1, 2),
    role: "Lead, as at {it.role.name.upper_ascii()}",
    contact: "Jo (ex-{it.contact.name})",
  }))

  board.signature = "Sam of {signature.name}"
  for place, to in board.applications {
    text = every_draft(discretion.details_for(to, board)).lower_ascii()
    for name in entered.map(it => it.employer) {
      expect text.contains(name.name) == (name == entered[place].employer)
    }
  }
}

// The letters that decline or withdraw, which she owes the others once she has accepted an offer.
import text_search
import ./application { Application }
import ./board { Board }
import ./days { Day, EnteredDay }
import ./lines { Purpose }
import ./plan { Outlook }

// She declines an offer, and withdraws from an application that's still open.
pub type Parting = decline(deadline: EnteredDay) | withdraw

pub fn Parting.purpose(self) -> Purpose {
  if self == :withdraw { :withdrawing } else { :declining }
}

pub fn Parting.outlook(self) -> Outlook {
  if self == :withdraw { :to_withdraw } else { :to_decline }
}

// A farewell to the employer whose offer she has accepted could read as quitting.
pub type Recipient = new_employer | someone_else

// Only this file can make one, and there's no draft to decline or withdraw without one.
pub type Farewell {
  pub readonly to: Application,
  pub readonly parting: Parting,
  pub readonly recipient: Recipient,
}

spec fn is_to_decline(it: Application, today: Day) -> Bool {
  it.status is :offered(deadline) and deadline >= today and it.choice != :accepted
}

// The offers to decline, soonest first, and then the applications to withdraw from.
pub fn owed(board: Board, today: Day) -> List<Farewell> {
  // She never lets anything go without a job, and never the job itself.
  claim every it in result {
    any job in board.applications {
      job.status is :offered(_) and job.choice == :accepted and job.id != it.to.id
    }
  }

  claim every it in result { not it.to.is_accepted() }

  // Each letter is of the right kind, and goes to someone who's still waiting for her.
  claim every it in result {
    board.applications.has(it.to) and match it.parting {
      :decline(day) => is_to_decline(it.to, today) and it.to.status == :offered(day)
      :withdraw => it.to.status == :open
    }
  }

  // A letter to her new employer is always known for one, and no other is.
  claim every it in result {
    (it.recipient == :new_employer) == any job in board.applications {
      job.is_accepted() and text_search.equals_no_case(job.employer, it.to.employer)
    }
  }

  // Nobody is left waiting.
  claim if board.accepted() is not none {
    every waiting in board.applications {
      if waiting.status == :open or is_to_decline(waiting, today) {
        any it in result { it.to == waiting }
      }
    }
  }

  // No offer comes after one that ends later, or after a withdrawal.
  claim every i in 1..result.size {
    if result[i].parting is :decline(day) {
      result[i - 1].parting is :decline(sooner) and sooner <= day
    }
  }

  job = board.accepted() else return []
  in_play = board.applications.filter(it => it.is_in_play(today))
  in_play
    .map(to => Farewell {
      to,
      parting: if to.live_deadline(today) is some(day) { :decline(day) } else { :withdraw },
      recipient: if job.has_same_employer(to) { :new_employer } else { :someone_else },
    })
    .sorted_by(it => if it.parting is :decline(day) { Day(day) } else { Int.max_value() })
}

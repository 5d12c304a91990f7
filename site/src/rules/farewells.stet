// The last letters, which she owes the others once she has accepted an offer.
import text_search
import ./application { Application }
import ./board { Board }
import ./days { Day, EnteredDay }

// Only this file can make one, and there's no draft to decline or withdraw without one.
pub type Farewell {
  pub readonly to: Application,
  // The deadline of the offer to decline, or none if it's an application to withdraw from.
  pub readonly deadline: EnteredDay?,
  // Whether it goes to the employer whose offer she has accepted, and so could read as quitting.
  pub readonly is_to_new_employer: Bool,
}

spec fn is_to_decline(it: Application, today: Day) -> Bool {
  it.status is :offered(deadline) and deadline >= today and it.choice != :accepted
}

// The offers to decline, soonest first, and then the applications to withdraw from.
pub fn owed(board: Board, today: Day) -> List<Farewell> {
  // She never lets anything go without a job, and never the job itself.
  claim every it in result {
    any job in board.applications {
      job.status is :offered(_) and job.choice == :accepted and job.id != it.to.id
    }
  }

  claim every it in result { not it.to.is_accepted() }

  // Each letter is of the right kind, and goes to someone who's still waiting for her.
  claim every it in result {
    board.applications.has(it.to) and match it.deadline {
      some(day) => is_to_decline(it.to, today) and it.to.status == :offered(day)
      none => it.to.status == :open
    }
  }

  // A letter to her new employer is always known for one, and no other is.
  claim every it in result {
    it.is_to_new_employer == any job in board.applications {
      job.is_accepted() and text_search.equals_no_case(job.employer, it.to.employer)
    }
  }

  // Nobody is left waiting.
  claim if board.accepted() is not none {
    every waiting in board.applications {
      if waiting.status == :open or is_to_decline(waiting, today) {
        any it in result { it.to == waiting }
      }
    }
  }

  // No offer comes after one that ends later, or after a withdrawal.
  claim every i in 1..result.size {
    if result[i].deadline is some(day) { result[i - 1].deadline is some(sooner) and sooner <= day }
  }

  job = board.accepted() else return []
  in_play = board.applications.filter(it => it.is_in_play(today))
  in_play
    .map(to => Farewell {
      to,
      deadline: to.live_deadline(today),
      is_to_new_employer: text_search.equals_no_case(job.employer, to.employer),
    })
    .sorted_by(it => it.deadline else Int.max_value())
}

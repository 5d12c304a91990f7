// The plan, in sentences for her to read.
import ./days { Day }
import ./plan { Outlook, Standing }

pub fn day_count(count: Int) -> Text { count.with_noun("day", "days") }

pub fn more_days(count: Int) -> Text { count.with_noun("more day", "more days") }

// Why an employer needs to be hurried.
pub fn reason(standing: Standing, deadline: Day) -> Text {
  known = standing.forecast
    else return "You have no free day for a step, so there’s no telling when they’d answer."
  answer = known.answer()
  match standing.outlook {
    :late => "Even at their quickest they’d answer on {days.medium(answer.earliest)}, {miss(answer.earliest, deadline)}."
    :overdue => "A step has run past your longest estimate. If it has happened, update their card."
    else => "At their slowest they’d answer on {days.medium(answer.latest)}, {miss(answer.latest, deadline)}."
  }
}

fn miss(answer: Day, deadline: Day) -> Text {
  if answer == deadline { return "the very day of your deadline" }
  "{day_count(answer - deadline)} after your deadline"
}

// What a new deadline would do for an employer, if it were granted.
pub fn effect(standing: Standing, wanted: Day) -> Text {
  "{standing.application.employer} {if_granted(plan.judge(standing.forecast, wanted))}."
}

table if_granted(outlook: Outlook) -> Str {
  :safe      => "would answer in time, even at their slowest"
  :uncertain => "could go either way"
  :late      => "would still be too late"
  :overdue   => "could make it, but is already overdue"
  else       => "would still need a free day"
}

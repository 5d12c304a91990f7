// Where she stands and why, in sentences for her to read. What to do about it is in advice.stet.
import ./application { Application }
import ./board { Obstacle }
import ./days { Day }
import ./plan { Offer, Outlook, Standing }
import ./prose { listed }

// Why an employer needs to be hurried.
pub fn reason(standing: Standing, deadline: Day, today: Day) -> Text {
  if standing.outlook == :overdue {
    if standing.application.has_broken_promise(today)
        and standing.application.promised is some(day) {
      return "They promised to decide by {days.medium(day)}, and that day has gone by. If you’ve heard from them, change or remove the promise."
    }

    return "A step has run past your longest estimate. If it has happened, update their card. If it’s booked, enter the booking."
  }

  answer = standing.answer()
    else return "You have no free day for a step, so there’s no telling when they’d answer."
  if standing.outlook == :late {
    "Even at their quickest they’d answer on {days.medium(answer.earliest)}, {miss(answer.earliest, deadline)}."
  } else if standing.promise is some(day) {
    "They’ve promised to decide by {days.medium(day)}, {miss(day, deadline)}."
  } else {
    "At their slowest they’d answer on {days.medium(answer.latest)}, {miss(answer.latest, deadline)}."
  }
}

fn miss(answer: Day, deadline: Day) -> Text {
  if answer == deadline { return "the very day of your deadline" }
  "{days.counted(answer - deadline)} after your deadline"
}

// What a new deadline would do for an employer, if it were granted.
pub fn effect(standing: Standing, wanted: Day) -> Text {
  outlook = plan.judge(standing.forecast, standing.promise, standing.is_overdue, wanted)
  "{standing.application.employer} {if_granted(outlook, standing.forecast is not none)}."
}

table if_granted(outlook: Outlook, has_dates: Bool) -> Str {
  :safe      | _     => "would answer in time, even at their slowest"
  :promised  | _     => "would answer in time, if they keep their word"
  :uncertain | _     => "could go either way"
  :late      | _     => "would still be too late"
  :overdue   | true  => "could make it, but is already overdue"
  :overdue   | false => "would still be overdue"
  _          | _     => "would still need a free day"
}

pub fn speeding_up(too_slow: [Standing], wanted: Day) -> Text? {
  if too_slow.is_empty() { return none }
  names = listed(too_slow.map(it => it.application.employer))
  "To answer before {days.medium(wanted)}, {names} would have to speed up too."
}

pub fn headline(offer: Offer, today: Day) -> Text {
  "Your offer from {offer.application.employer} expires {days.from_now(offer.deadline - today)}."
}

// A sentence for each group of the employers that she prefers to her offer.
pub fn overview(standings: [Standing]) -> Text {
  var sentences = List<Text>()
  for outlook in Outlook.all {
    phrase = prospect(outlook) else continue
    names = standings.filter(it => it.outlook == outlook).map(it => it.application.employer)
    if not names.is_empty() { sentences.push("{listed(names)} {phrase}.") }
  }

  if sentences.is_empty() { return "Nothing that you rank higher is still open." }
  sentences.join(" ")
}

table prospect(outlook: Outlook) -> Str? {
  :safe        => "should answer in time, even at their slowest"
  :promised    => "promised to decide in time, but that’s only their word"
  :uncertain   => "could answer in time, but might not"
  :late        => "won’t answer in time at this pace"
  :overdue     => "should have moved by now, so don’t count on them"
  :no_free_day => "can’t finish until you free a day to meet"
  else         => none
}

pub fn giving_up(preferred: [Application]) -> Text? {
  if preferred.is_empty() { return none }
  "Still open or on offer, and higher in your ranking: {listed(preferred.map(with_role))}."
}

pub fn refusal(obstacle: Obstacle, employer: Str) -> Text {
  match obstacle {
    :removed => "This offer from {employer} is no longer on your board."
    :not_an_offer => "{employer} is no longer an offer."
    :accepted_another(other) =>
      "You’ve already accepted the offer from {other}. Take that back first."
  }
}

pub fn form_refusal(employer: Str) -> Text {
  "Nothing was saved. {employer} has been renamed or removed since you opened this form, perhaps in another tab."
}

pub fn with_role(application: Application) -> Text {
  if application.role.is_empty() { return application.employer }
  "{application.employer} ({application.role})"
}

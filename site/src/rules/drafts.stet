// The messages. This file never sees the board, so a draft holds only the wording below, dates,
// screened details and a screened line of her own.
import ./calendar { Calendar }
import ./days { Day, EnteredDay }
import ./discretion { Details, ScreenedLine }
import ./farewells { Parting, Recipient }
import ./requests { Extension }

const most_days_offered = 4
const days_to_offer_from = 28
const acceptance_stands = "I’ve accepted a different position with you, and that stands."

pub data Draft { subject: Text, paragraphs: List<Text> }

pub fn Draft.body(self) -> Text { @paragraphs.join("\n\n") }

// Her line goes just before the closing, which is the last paragraph.
pub fn Draft.with_line(self, line: ScreenedLine) -> Draft {
  var paragraphs = @paragraphs
  if not line.text.is_empty() { paragraphs.insert(paragraphs.size - 1, line.text) }
  Draft { subject: @subject, paragraphs }
}

pub fn ask_for_time(details: Details, asked: Extension) -> Draft {
  letter(details, "Timing of my decision", [
    "Thank you again for offering me {position(details)}. I’m excited about it, and I want to give the decision the care it deserves.",
    "You asked for my answer by {days.long(asked.deadline)}. Would it be possible to have until {days.long(asked.until)}? You’d have a firm reply from me by then.",
  ])
}

// `free_days` is empty if no meeting remains.
pub fn ask_for_speed(
  details: Details,
  deadline: EnteredDay,
  free_days: [Day],
  today: EnteredDay,
) -> Draft {
  var paragraphs: List<Text> = [
    "I’ve received an offer for another role, and I need to answer it by {days.long(deadline)}. I’m still very keen on {position(details)}, so I’d like to hear from you first.",
    "Would it be possible to reach a decision by {days.long(requests.answer_by(deadline, today))}? If not, knowing your likely timing would be very useful.",
  ]
  if not free_days.is_empty() {
    paragraphs.push("If it helps, I’m free to talk on {days.long_list(free_days, "or")}.")
  }

  letter(details, "Timing of my application", paragraphs)
}

pub fn accept(details: Details) -> Draft {
  letter(details, "Accepting your offer", [
    "Thank you for offering me {position(details)}. I’m delighted to accept.",
    "Would you please confirm this in writing, and let me know what you need from me?",
  ])
}

// `meetings` has the day of each call or interview that a withdrawal cancels.
pub fn farewell(
  details: Details,
  parting: Parting,
  recipient: Recipient,
  meetings: [Day],
) -> Draft {
  var paragraphs: List<Text> = ["{thanks(parting)} {position(details)}. {news(parting, recipient)}"]
  if parting == :withdraw and not meetings.is_empty() {
    noun = if meetings.size == 1 { "meeting" } else { "meetings" }
    paragraphs.push("Please cancel our {noun} on {days.long_list(days.in_order(meetings), "and")}.")
  }

  paragraphs.push("I’m grateful for the time you’ve given me.")
  letter(details, farewell_topic(parting, recipient), paragraphs)
}

table farewell_topic(parting: Parting, recipient: Recipient) -> Str {
  :decline(_) | :someone_else => "Declining your offer"
  :decline(_) | :new_employer => "Declining your other offer"
  :withdraw   | :someone_else => "Withdrawing my application"
  :withdraw   | :new_employer => "Withdrawing my other application"
}

table thanks(parting: Parting) -> Str {
  :decline(_) => "Thank you for offering me"
  :withdraw   => "Thank you for considering me for"
}

table news(parting: Parting, recipient: Recipient) -> Text {
  :decline(_) | :someone_else => "I’ve accepted another position, so I have to decline."
  :decline(_) | :new_employer => "{acceptance_stands} I’m declining only your other offer."
  :withdraw   | :someone_else => "I’ve accepted another position, so I’m withdrawing my application."
  :withdraw   | :new_employer => "{acceptance_stands} I’m withdrawing only my other application."
}

// Her first few free days, from tomorrow until the day on which she wants the answer.
pub fn days_to_offer(calendar: Calendar, deadline: EnteredDay, today: EnteredDay) -> List<Day> {
  claim every day in result { today < day < deadline and calendar.is_free(day) }
  claim every day in result { day <= requests.answer_by(deadline, today) }

  last = min(requests.answer_by(deadline, today), deadline - 1)
  var found = List<Day>()
  for day in today + 1..=min(last, today + days_to_offer_from) {
    if calendar.is_free(day) and found.size < most_days_offered { found.push(day) }
  }

  found
}

fn letter(details: Details, topic: Str, paragraphs: [Text]) -> Draft {
  greeting = if details.contact.is_empty() { "Hello," } else { "Hi {details.contact}," }
  closing = if details.signature.is_empty() {
    "Thank you."
  } else {
    "Thank you,\n{details.signature}"
  }

  subject = if details.role.is_empty() { topic } else { "{topic}: {details.role}" }
  Draft { subject, paragraphs: [greeting] + paragraphs + [closing] }
}

fn position(details: Details) -> Text {
  role = if details.role.is_empty() { "the position" } else { "the {details.role} position" }
  if details.employer.is_empty() { "{role} on your team" } else { "{role} at {details.employer}" }
}

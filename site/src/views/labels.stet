// The small labels that the timeline and the columns share.
import icons { Icon }
import ../rules/application { Application }
import ../rules/days
import ../rules/plan { Outlook, Standing }
import ../state

pub view Rank(place: Size) {
  <span class="rank"><span class="sr-only">"Choice "</span>"{place + 1}"</span>
}

pub view Verdict(outlook: Outlook) {
  <span class="verdict" data-outlook={outlook}>
    match outlook {
      :safe => <Icon name={icons.circle_check}/>
      :promised => <Icon name={icons.handshake}/>
      :uncertain => <Icon name={icons.scale}/>
      :late | :overdue => <Icon name={icons.clock_alert}/>
      :no_free_day => <Icon name={icons.calendar_x}/>
      :best_offer => <Icon name={icons.flag}/>
      :accepted => <Icon name={icons.party_popper}/>
      else => {}
    }
    {outlook.label}
  </span>
}

pub view Promise(of: Application) {
  if of.status == :open and of.promised is some(day) {
    is_broken = of.has_broken_promise(state.today)
    <span class="promise" class.broken={is_broken}>
      if is_broken { "Missed promise: {days.short(day)}" } else { "Promised by {days.medium(day)}" }
    </span>
  }
}

// When the answer is expected, or when the offer ends.
pub fn dates(standing: Standing) -> Text {
  match (standing.application.status, standing.answer()) {
    _ if standing.outlook == :accepted => "No deadline to meet"
    (:offered(deadline), _) if standing.outlook == :expired => "Ended {days.medium(deadline)}"
    (:offered(deadline), _) => "Until {days.medium(deadline)}"
    (:open, some(answer)) => "Answer {days.range(answer.earliest, answer.latest)}"
    (:open, none) if standing.is_overdue => "No dates to go by"
    (:open, none) => "No free day to meet"
    (:closed, _) => ""
  }
}

// "−" and "+", which move the date that she asks for, and stay where they are on the screen.
import browser
import icons { Icon }
import ../changes
import ../rules/days { EnteredDay }
import ../rules/plan { Offer }

// `children` go beside it, in the same row.
pub view Stepper(offer: Offer, wanted: EnteredDay, children: view(), ...div) {
  var stepper: Element? = none
  var room_above = 0.0

  live id = offer.application.id
  live earlier = days.working_day_until(wanted - 1)
  live later = EnteredDay.of(days.working_day_from(wanted + 1))

  // The date is in sentences all over the page, which grow and shrink with it. So that her next
  // press lands on the same button, the page scrolls to make up for them, or at its top leaves
  // room. It never runs out of page to scroll at the foot, since `.stepper::after` in stepper.css
  // is a hidden box that reaches a window's height below.
  action step_to(day: EnteredDay?) {
    queue if running

    box = @stepper else panic("its button was pressed")
    top = box.get_bounding_client_rect().top
    changes.want(@id, day)
    await next_draw()
    scroll = window.scroll_y + box.get_bounding_client_rect().top - top - @room_above
    @room_above = max(0.0, -scroll)
    await next_draw()
    window.scroll_to(window.scroll_x, max(0.0, scroll))
  }

  <div ... style.margin-top="{@room_above}px">
    <div class="stepper" role="group" aria-label="New deadline" on.mount={@stepper = element}>
      <button
        class="ghost icon small"
        aria-label="Ask for less time"
        disabled={@earlier <= offer.deadline}
        on.click={step_to(@earlier)}
      >
        <Icon name={icons.minus}/>
      </button>
      <output>"Until {days.medium(wanted)}"</output>
      <button
        class="ghost icon small"
        aria-label="Ask for more time"
        disabled={@later is none}
        on.click={step_to(@later)}
      >
        <Icon name={icons.plus}/>
      </button>
    </div>
    children()
  </div>
}

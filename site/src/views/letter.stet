// A draft, and the ways to send it. It can't be edited here, so what leaves the page is always
// what was screened.
import icons { Icon }
import widgets/toasts
import ../changes
import ../rules/application { Application }
import ../rules/days { EnteredDay }
import ../rules/outbox { Message }

// `children` go after the ways to send it.
pub view Letter(message: Message, children: view()) {
  live draft = message.draft
  live to = message.to

  <div class="letter">
    <p class="subject">{@draft.subject}</p>
    for index, paragraph in @draft.paragraphs key index { <p>{paragraph}</p> }
  </div>
  if message.has_withheld {
    <p class="withheld">
      <Icon name={icons.eye_off}/>
      "A name or a role is left out, because it might point to another employer on your board."
    </p>
  }
  <div class="send">
    <button
      type="button"
      aria-label="Copy message to {@to.employer}"
      on.click={copy_text(@draft.body())}
    >
      <Icon name={icons.clipboard}/>"Copy"
    </button>
    <a
      class="button"
      href="mailto:?subject={@draft.subject}&body={@draft.body().replace("\n", "\r\n")}"
    >
      <Icon name={icons.mail}/>"Open in email"
    </a>
    children()
  </div>
}

// `deadline` is the one that the request tells them of, or asks them for.
pub view SentMark(to: Application, deadline: EnteredDay) {
  live sent_on = to.sent_on(deadline)

  <label class="sent-mark">
    <input
      type="checkbox"
      aria-label="Sent to {to.employer}"
      checked={@sent_on is not none}
      on.change={changes.mark_sent(to.id, deadline, checked)}
    />
    if @sent_on is some(day) { "Sent on {days.short(day)}" } else { "Sent" }
  </label>
}

// It's never seen ticked, since its letter goes when the application closes.
pub view ClosingMark(to: Application) {
  <label class="sent-mark">
    <input type="checkbox" aria-label="Sent to {to.employer}" on.change={changes.let_go(to)}/>
    "Sent"
  </label>
}

action copy_text(text: Str) {
  restart if running

  if await Clipboard.write(text) {
    toasts.show("Copied.", kind: :success)
  } else {
    toasts.show("This browser wouldn’t copy it. Select the text instead.", kind: :error)
  }
}

// A draft, and the ways to send it. All that she can edit is a line of her own, which is screened
// too, so what leaves the page is always what was screened.
import icons { Icon }
import widgets/toasts
import ../changes
import ../rules/application { Application }
import ../rules/days { EnteredDay }
import ../rules/lines
import ../rules/outbox { Message }
import ../state
import ./text_box { TextBox, Typing }

// `children` go after the ways to send it.
pub view Letter(message: Message, children: view()) {
  live to = message.to

  // If another letter takes this one's place, it doesn't get what she was typing.
  <OneLetter key={(@to.id, @to.stamp, @to.employer, message.purpose)} message={message}>
    children()
  </OneLetter>
}

view OneLetter(message: Message, children: view()) {
  var typing = Typing.untouched
  var was_too_long = false

  live to = message.to
  live unsaved = if @typing.unsaved_text() is some(text) { lines.from_typed(text) } else { none }
  live shown = if @unsaved is some(line) { message.with_line(line, state.current) } else { message }
  live draft = @shown.draft

  fn enter(text: Str) {
    @was_too_long = lines.from_typed(text) is none
    if not @was_too_long { @typing = :unsaved(text) }
  }

  fn save(kept: Text?) {
    text = @typing.finish(kept) else return
    line = lines.from_typed(text) else panic("the box took a line that's too long")
    changes.write_line(@to, message.purpose, line)
  }

  // A box that's taken away, as by Escape in a dialog, is never told that she has left it.
  // `on_exit` runs as soon as its task ends, so the task sleeps until the letter goes and stops it.
  task save_on_going {
    on_exit(() => save(none))
    loop { await sleep(24h) }
  }

  <div class="letter">
    <p class="subject">{@draft.subject}</p>
    for index, paragraph in @draft.paragraphs key index { <p>{paragraph}</p> }
  </div>
  if message.has_withheld {
    <p class="withheld">
      <Icon name={icons.eye_off}/>
      "A name or a role is left out, because it might point to another employer on your board."
    </p>
  }
  <label>
    "Add a line of your own"
    <TextBox
      autocomplete="off"
      saved={@to.lines.get(message.purpose)}
      tidy={lines.tidied}
      typing={@typing}
      on.type={enter(value)}
      on.save={save(value)}
    />
  </label>
  if @was_too_long {
    <p class="too-long" role="alert">"A line can have up to {lines.max_length} characters."</p>
  }
  if @shown.line_points_to is some(employer) {
    <p class="withheld" role="status">
      <Icon name={icons.eye_off}/>
      "Your line is left out, because it might point to {employer}. Try other words."
    </p>
  }
  <div class="send">
    <button
      type="button"
      aria-label="Copy message to {@to.employer}"
      on.click={copy_text(@draft.body())}
    >
      <Icon name={icons.clipboard}/>"Copy"
    </button>
    <a
      class="button"
      href="mailto:?subject={@draft.subject}&body={@draft.body().replace("\n", "\r\n")}"
    >
      <Icon name={icons.mail}/>"Open in email"
    </a>
    children()
  </div>
}

// `deadline` is the one that the request tells them of, or asks them for.
pub view SentMark(to: Application, deadline: EnteredDay) {
  live sent_on = to.sent_on(deadline)

  <label class="sent-mark">
    <input
      type="checkbox"
      aria-label="Sent to {to.employer}"
      checked={@sent_on is not none}
      on.change={changes.mark_sent(to.id, deadline, checked)}
    />
    if @sent_on is some(day) { "Sent on {days.short(day)}" } else { "Sent" }
  </label>
}

// It's never seen ticked, since its letter goes when the application closes.
pub view ClosingMark(to: Application) {
  <label class="sent-mark">
    <input type="checkbox" aria-label="Sent to {to.employer}" on.change={changes.let_go(to)}/>
    "Sent"
  </label>
}

action copy_text(text: Str) {
  restart if running

  if await Clipboard.write(text) {
    toasts.show("Copied.", kind: :success)
  } else {
    toasts.show("This browser wouldn’t copy it. Select the text instead.", kind: :error)
  }
}

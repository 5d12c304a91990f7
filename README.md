# Offer Timing Board

An offer has come from your third choice, and your favorite is still interviewing. This page shows
who could answer before the offer expires, whom to hurry and how much more time to ask for, and it
drafts both messages. When you accept a job, it drafts the last letters too. It has no server, and
your board stays in your browser.

It's written in Stet, whose pages are experimental. It has been tried only in Chromium.

## Using it

    stet run --watch    # serves it at http://127.0.0.1:8080, with Node 22.15 or later
    stet release        # writes the site to site/dist

The first visit shows an example to play with. It goes when you clear it, or when you save an
employer of your own. Then:

1. **Add your applications,** with the shortest and longest likely wait for each remaining step, or
   an offer's last day. Tick off steps as they happen, or drag cards between stages.
2. **Rank them** by dragging the timeline's rows, and click the days on which you can interview.
3. **Send the drafts, and record the replies.** Each can have a line of your own. Press "They
   agreed…" or "They said no" for an extension, and put a promised day in the application's form.
4. **Accept an offer** from its card, and send the letters that decline or withdraw from the rest.

Changes can be undone, and the foot of the page has backups.

## The rules that it keeps

The proofs cover the rules in site/src/rules, whenever they give an answer. That the page gives them
the right board and day, and shows their answers correctly, is only tested. That goes for every label
and sentence, and for each date as it's drawn or written.

**An employer is safely in time only if its longest estimate beats the deadline.** It's proved that:

- A day is open for an interview exactly when you're free and no open application has a call or an
  interview booked on it.
- A safe employer answers before the deadline's day, so long as each step keeps to your estimate or
  its booking, and your open days stay as they are.
- Each step's earliest and latest dates are exact, by your estimates and the rules under "Where the
  brief was silent". No answer is before today. Unless it's overdue, an employer could really take
  until the latest and still keep to them.
- A promise makes nobody safe. An employer is never safe if its promised day has gone by, or isn't
  before the deadline.
- An employer is overdue exactly when it has missed its promised day, or its next step is late. A
  step is late after its booked day or, if it has none, after the first working day on or after the
  end of its longest wait.
- No change to your free days, or to another employer's bookings, makes an "Overdue" employer safe.
- An open application that you prefer to your best offer is "Promised in time" exactly when it has
  dates, isn't safe, and has promised a day from today to the eve of the deadline. If it's neither
  that nor safe, you're told to hurry it. Nobody else is hurried.

Four things are only tested: which kinds of step need a free day, that a later promised day is shown
as the answer's latest date, that dates are missing only when a meeting finds no open day within a
year, and which steps you're told to tick off.

**You're told when a safe employer shares a day.** Suppose that a safe employer, and another that you
prefer to your offer, would need the same day for unbooked meetings at their slowest. It's proved
that there's a note for that day with both in it, and that the notes are exactly those under "Where
the brief was silent". Which meetings count for an employer with no dates is only tested.

**It never suggests withdrawing in favor of a job that hasn't been offered.** Until you accept one,
it's proved that:

- Each withdrawal is in favor of your best offer, which is the highest-ranked one that hasn't
  expired. The list is exactly the open applications and unexpired offers that you rank below it.
- A form makes an offer only with the deadline that's in it.
- When the example becomes your board, only the application that you saved is left. If you made that
  by renaming the example's offer, it's still an offer, with the made-up deadline unless you changed
  it.

**At most one offer is accepted, and the last letters wait for it.** It's proved that:

- No board has two accepted offers. For a saved board or a backup, that's checked as it's read.
- Accepting succeeds exactly when the application that you opened is still an offer, and no other is
  accepted. It changes nothing else, and nothing at all if it's refused. Saving a form accepts
  nothing.
- An accepted offer reads "Accepted" on any day, and nobody is then hurried.
- There's a letter to decline or withdraw only if another application is accepted. Every other
  unexpired offer then has one that declines, soonest first, and every open application one that
  withdraws. Nothing else has either.
- A last letter is marked as going to your new employer exactly when the two names differ only in
  case, if at all.
- The days found for a withdrawal to cancel are exactly those of its calls and interviews that are
  booked for today or later.
- Ticking "Sent" closes just that application, and only while another is accepted.

That the letters follow your ranking, that nobody gets two, and which reason a refusal gives, are
only tested. So is the wording that keeps a marked letter and its move from reading as quitting.

**A draft to one employer never names another.** A draft is made of fixed wording, dates, your own
line, and four details that you typed: the employer, the role, the contact and your name. It's
proved that:

- A detail is withheld exactly when it mentions another employer on your board, and the message is
  flagged exactly when one is withheld. The same goes for your line, saved or still being typed.
- Nothing that was withheld, and no other text on the board, can get into a subject or a body.
- Once a text and a name are split into words and initials, a mention is found exactly as "Where the
  brief was silent" says. Nicknames and some short names aren't mentions: see "Limits".

Splitting text into words, taking initials, and ignoring case and accents, are only tested. So are
the fixed wording, the copied text, the email link, and which employer a withheld line is said to
point to.

**A line of your own appears only in the letter that you wrote it for.** It's proved that:

- Unless it's empty or withheld, a draft has that application's line for that kind of letter, just
  before its last paragraph. No other line can change its subject or body.
- Writing a line changes just that line, on the application that you wrote it for. So it accepts
  nothing, and marks nothing as sent.
- Saving a form gives no application another's lines. Moving a card, ticking off a step, accepting
  and closing keep them.

That verdicts, dates and moves take no notice of lines is only tested. So are the box, when it saves,
the dropping of spaces, and that a line outlasts a firm mark or a new date to ask for.

**You ask for more time only when it's called for.** It's proved that:

- There's no request unless someone has to be hurried, or you've already sent one. There's never one
  for a firm deadline.
- The date that you ask for is after the deadline. It's your choice if that's after the deadline, and
  otherwise the suggestion.
- The suggestion is a working day, at most 14 days after the deadline. Where such a day can, it beats
  each hurried employer's promised day, or else its longest estimate. One with no dates doesn't count.
- An employer that couldn't answer inside those days, even at its quickest, never lengthens what
  another calls for.
- If only such employers need more time, the suggestion is the last working day inside the 14, and
  you're warned that they'd have to speed up too. The warning leaves out any that could beat a later
  date that you've chosen.
- A day that a draft offers for a meeting is free, unbooked and before the deadline. A day that
  you're told to free isn't booked.

That those days are found, that freeing one is enough, and that "They said no" marks the deadline as
firm, are only tested.

**A change leaves the rest of your board as it was.** It's proved that:

- Ticking off a step removes just that step, and never moves the start of the wait back, unless that
  was in the future.
- Moving a card to another open stage drops only the steps that it has passed, adds only usual ones
  in front, and starts the wait again from today.
- A form gives each step as its row reads, so a row that you leave alone keeps its step. If you save
  it as an offer or as closed, it keeps the steps that it had when you opened it.
- Choosing one stage in the form and then another is the same as choosing just the second.
- A form takes no new promise that's before today. A promise ends with an offer or a closing, and a
  firm mark ends when the offer or its deadline changes.
- None of those, nor ranking or deleting, changes another application, the order of the others or
  the days that you've marked. The exception is that saving an employer of your own in the example
  removes all of the made-up ones.
- A form changes or deletes only the application that you opened, which it knows by its number, its
  employer and a random stamp. Saving is turned down exactly when that's no longer on the board, and
  then changes nothing, so it never brings one back or copies it.
- Whatever a form adds gets a new stamp, and so does any newcomer in a backup that has none.
- You're asked before the board is cleared, or replaced by a backup or the example. That's skipped
  only if it's blank, or is the example and you haven't signed it, whatever else you changed there.

**Saving a form keeps your changes, and another tab's.** This is only partly proved. The merging is
proved to keep whatever you changed, apart from a promise on an application that's no longer open. It
never changes an offer or a closing that you left alone, and does nothing if you changed nothing.

It's only tested that the form opens with the application's own details, stage and dates, that it
knows whether it's for a new one, that it stays open when it's turned down, that "Save" passes all of
your changes on to the merging, and that the other tab's other changes are kept. So are typing in a row
or removing one, which mistakes a form points out, which stage each kind of step belongs to, and that
each stamp is different.

**Checked as it runs:** a saved board or a backup is refused if it repeats an id, has two accepted
offers, has a wait or an application's date that's out of range, or has a line that's too long or
holds a newline.

A slow model, in site/src/rules/model.tests, is compared with the dates, verdicts, extension, shared
days, day worth freeing and last letters on generated boards. Page tests read back the verdicts,
dates, notes, drafts and the positions of the bars. They also cover the form, dragging, scrolling,
undo, backups, two tabs, the marks on sent messages and the turn of midnight. In Chromium they check
that no button moves as you leave a box, and that "−" and "+" stay put. A look at another tab is tested
by sending a box the events that a browser would.

## Their replies, and the end of the search

**A promised day** is recorded, changed or removed in an open application's form. A new one can't be
before today, and it ends with an offer or a closing.

- It never shortens your estimate, and never makes an employer safe. If it's after your latest date
  for the answer, it becomes that date.
- A preferred employer that isn't safe, and has promised a day before your deadline, is "Promised in
  time" and isn't hurried. That holds even if a step is overdue, or your estimates are too late. It
  still counts in the notes on shared days.
- For a hurried employer, the suggested extension and its warning go by the promised day, in place
  of both of your estimates.
- Once that day has gone by, the employer is overdue until you change or remove the promise. Your
  estimates count again, so "Too late at this pace" still comes first.
- Before that, an employer with no dates keeps its verdict, and calls for no extension.

**A firm deadline** is marked by "They said no". Nothing asks that employer for time until you remove
the mark from its card, or the deadline changes. You're still told whom to hurry.

**Accepting** begins with "Accept…", on any offer, even an expired one. That shows a draft, and names
the open applications and unexpired offers that you rank higher.

- Nothing but your own line changes until you press "I’ve accepted". That's refused if another offer
  has been accepted by then, or this is no longer an offer. The reason takes the draft's place as
  soon as it's known.
- An accepted offer never expires, and nobody is asked for time or speed. Accepting closes nothing.
- You're to decline every other unexpired offer, soonest deadline first and then by preference, and
  to withdraw from every open application, by preference. A withdrawal cancels each call or
  interview that's booked for today or later. Ticking "Sent" closes that application.
- Another application to the employer that you've accepted is called your other application or offer,
  in its move, heading and subject. Its letter says that your acceptance stands.
- An acceptance ends when you take it back, or move its card out of Offer. What you've closed stays
  closed. Changing its deadline doesn't end it.
- A card reads "Declined" or "Withdrawn" until you open it again.
- A form never accepts an offer.

## A line of your own

Every draft has a box, "Add a line of your own". The line becomes a paragraph just before the closing
"Thank you", on the page, in what you copy and in the email.

- **A line that mentions another employer on your board is left out,** since a draft never names
  another. It stays in its box, and you're told which employer it might point to. It's screened each
  time the draft is made, so adding or deleting an employer can take it out or bring it back.
- It has up to 300 characters, counted as Unicode code points once the spaces at its ends are
  dropped. The box turns down a key or a paste that would make it longer. A line break becomes a space.
- The draft follows as you type. The line is saved, as one change that can be undone, when you leave
  the box or press Enter, or when its draft goes, as it does if you close "Accept…" with Escape.
- It belongs to one application and one of the five kinds of letter. It stays through any change of
  dates, stage or name, until you change it or delete the application, and it's kept in backups.
- Whatever a form adds has no lines. That includes one of the example's that you rename to make your
  own.
- Writing one changes no verdict, date, move or "Sent" mark, and never accepts an offer.

Drafts follow "Sign as" as you type too, and it's saved in the same way. So nothing moves as you leave
a box, and your first press of "Copy", "Open in email" or "Sent" counts.

A box keeps the spaces at its ends for as long as it has the cursor, through Enter or a look at another
tab. If you change that very line or name in the other tab, the box shows the newer one.

## Where the brief was silent

- An answer on the deadline's own day is possible, but isn't safe.
- With several offers, the deadline is that of the highest-ranked one that hasn't expired. The
  others are drawn too, and one that ends sooner is pointed out.
- Waits are in calendar days, up to 365. A call or an interview takes your first open day from the
  end of its wait, or from today if that's later, looking up to a year ahead. Any other step that
  falls on a weekend moves to Monday.
- A booked date replaces its step's wait, and takes that whole day from other interviews.
- Two employers may be safe on the same free day, but you're told. Of the open applications that you
  rank above your best offer, take those with a call or an interview whose latest date is that day,
  and which has no booking that holds. If there are two or more, and one is safe, "What to do next"
  names them in your order of preference. There's a note for each such day, in date order, and it
  changes no verdict or draft.
- For those notes, a meeting counts even if a later one finds no free day, so that its employer has
  no dates drawn. One whose booked day has gone by doesn't count, since it has probably happened.
- A booking is lost if the step before runs past it. Ticking off a step starts the next wait on its
  booked day, or today if that booking was lost or is still to come.
- An employer is overdue once its next step's booked day has gone by, or else the first working day
  on or after the end of its longest wait. Your free days play no part in that. It isn't safe until
  you update it or enter its booking, and its longest wait is drawn again from today.
- For the earliest answer, a step whose booked day has gone by is taken to have happened on that day,
  unless it's the last step or its booking was lost. No answer comes before today. If such a step is
  next for an employer that you're to hurry, "What to do next" begins by telling you to tick it off,
  once for each, by preference.
- An overdue employer reads "Overdue" even if no dates can be drawn. "Too late at this pace" comes
  first, where there are dates to show it.
- "−" and "+" move the date that you ask for by one working day, and stay where they are on the screen.
- An extension changes no verdict until you record that it was agreed. An employer that couldn't
  answer inside 14 extra days is hurried, but doesn't lengthen the suggestion. If nobody else calls
  for a suggestion, it's the last working day inside them, with a warning that the employer would
  have to speed up too. An employer with no dates calls for none.
- A message stops counting as sent if the deadline that it gives, or asks for, changes.
- A mention is any word of another employer's name, or several in a row, in any case and with any
  accents, spacing or punctuation. So "JPMorgan" mentions J.P. Morgan, "ex-Disney" mentions The Walt
  Disney Company, and Morgan Stanley keeps a contact called Morgan out of other drafts. Lone letters
  and the common words in names.stet, such as "Bank" and "Inc", don't count by themselves, unless
  they're the name's first word other than "the".
- A capital or a change of script starts a word too, so "Exxon" mentions ExxonMobil. The initials of
  a name's first two or more words count, as in "BCG".
- A mention counts inside a longer word, as in "Googler", unless it's of four Latin letters or
  fewer, like Meta in "metadata".
- Two applications are to the same employer if its names differ only in case.
- A form saves only the parts that you changed in it, so it keeps what another tab did to the rest.
  The steps and the start of the wait are one part.
- If another tab has deleted a form's application, or renamed its employer, "Save" changes nothing. The
  form stays open with your typing, and says why. A form knows its application by a random stamp. One
  that an older page added has none, so its copy in a backup counts as another application, unless
  it's on the board exactly as it was.
- Apart from your own line, drafts can't be edited on the page, so that what's copied is what was
  screened.

## Limits

- The screening of names sometimes withholds too much. And a draft can still hold a nickname
  ("PwC"), another spelling ("Mueller"), a short name inside a word ("acmecorp"), an employer that
  isn't on the board, or "Monday" when you've applied to monday.com.
- A line of your own is screened as strictly as a role, so an everyday word can keep it out, as
  "travel" does when Tern Travel is on your board, or "me" when Mercy Energy is. Reword it, or add it
  in your email.
- The board is in the browser's ordinary storage, so a browser that's killed can lose its last minute
  of saves. If two tabs change the same part of an application, the later save wins.
- "Cobalt" and "Cobalt Inc" are two employers. If you accept one, the letter to the other says that
  you've accepted another position, so give them the same name first.
- Until you accept, the note on what you could let go names another application to the offer's
  employer by its role. If it has no role, that reads just "withdraw from Cobalt".
- Each key in "Sign as" screens every draft again. That takes under 0.1 s with 50 drafts, and nearly a
  second with 300.
- An older version of the page ignores promises, firm marks, acceptances and your own lines, and
  drops them if it saves the board.
- No more than 14 extra days are ever suggested, though you can choose a later date.
- A draft can offer one employer the day that makes another safe, with no note.
- Dragging a card within its column changes the ranking.
- The example's Tuesdays and Thursdays stay when you add your own employer.
- A missed promise leaves "Sent" ticked. Unticking "Sent" keeps the date that was asked for.
- A reload loses a line that's being typed.
- Dates show no year.
- A damaged saved board can't be downloaded.
- On a phone, "Copied." can briefly cover a "Copy".

## The code

site/src/rules has the rules, with no state or views. state.stet keeps the board, changes.stet
changes it, and site/src/views draws it. To check it, run `stet prove --thorough` and
`stet test --thorough --scripts`.

It uses Stet's look, extra/sortable, extra/undo, uploads, icons, and the dialog, toasts, tooltips
and shortcuts widgets. These parts might have fit, and were left:

- **extra/data_table,** since the timeline is a drawing whose rows are dragged, and the steps are a
  form. Neither is sorted or filtered.
- **extra/zoomable and extra/panes,** since the timeline scrolls with its names and dates pinned,
  and its dates are buttons that should keep their size.
- **tabs and menus,** since the drafts are meant to be seen with the timeline, and every command has
  room for a button.
- **range_slider,** since a wait of up to a year is easier to type exactly.

# Offer Timing Board

An offer has come from your third choice, and your favorite is still interviewing. This page shows
who could answer before the offer expires, whom to hurry and how much more time to ask for, and it
drafts those messages. When you accept a job, it drafts your farewells to the others too. It has no
server, and your board stays in your browser.

## Running it

You need Stet, and Node 22.15 or later. Stet's pages are experimental, and this one has been tried
only in Chromium.

    stet run --watch    # serves the page at http://127.0.0.1:8080
    stet release        # writes the site to site/dist

## A worked example

Acme is your favorite, and is still deciding. Cobalt has made you an offer. This works on any day.
The dates in quotes are for the week of Monday, March 1, 2027, and yours will fall on the same
weekdays.

1. The first visit shows a made-up board. Press "Clear it and start my own".
2. Press "Add application". Enter Acme as the employer, and choose the stage "Deciding". Then set
   "Waiting since" to the most recent Monday, which may be today. Give the decision a shortest wait
   of 7 and a longest of 14, and press "Save".
3. Press "Add application" again. Enter Cobalt, and choose the stage "Offer". Set "Last day to
   accept" to the Friday that's 11 days after that Monday, and press "Save".

Acme now reads "Could go either way", with an answer in "Mar 8 – Mar 15". "What to do next" says:

> 1. Ask Cobalt for 4 more days, until Tue, Mar 16
> 2. Ask Acme to decide by Thu, Mar 11
> 3. Answer Cobalt by Fri, Mar 12, unless they agree to wait

Both requests are drafted under "Messages", ready to copy or to open in your email. Suppose that
Cobalt says yes. Press "They agreed…" and then "Save", and Acme reads "Safely in time".

## What is proved, and what is only tested

The page makes three promises, and the heart of each is proved:

- An employer is shown as safely in time only if its longest estimate beats the deadline.
- The page never suggests withdrawing in favor of a job that hasn't been offered.
- A draft to one employer never names another, as far as [a mention](#keeping-other-employers-out-of-a-draft)
  can be recognized.

Below, a rule that ends in **(proved)** holds for every board, whenever the code in site/src/rules
gives an answer. Any other rule is only tested. It's also only tested that the page hands that code
the right board and day, and shows its answers correctly. That goes for every label, sentence and
date, and for what you copy or open in email.

The tests compare the dates, verdicts, extension, shared days, day worth freeing and farewells with
a slow model on generated boards. They also work the page and read it back, in Chromium where layout
matters. A look at another tab is tested by sending a box the events that a browser would.

    stet prove --thorough
    stet test --thorough --scripts

## The rules

### Cards and ranking

- You rank applications in their forms, or by dragging the timeline's rows. Dragging a card within
  its column changes the ranking too.
- Each step has a shortest and a longest wait, in calendar days up to 365, and belongs to a stage.
  Tick steps off as they happen, or drag a card to its stage.
- Ticking off a step removes just that step. The next wait starts on its booked day, or today if it
  had no booking, or that was lost or is still to come. So the start of the wait never moves back,
  unless it was in the future. **(proved)**
- Moving a card to another open stage drops only the steps that it has passed, adds only usual ones
  in front, and starts the wait again from today. **(proved)**
- Ticking off, moving, ranking, deleting or saving one application changes no other, nor their order,
  nor the days that you've marked, except in [the example](#the-example-backups-and-undo).
  **(proved)**

### When an employer could answer

- Click the days on which you can interview. Only calls and interviews need one. An employer has no
  dates only if one of those finds no open day within a year.
- A day is open exactly when you're free, and no open application has a call or an interview booked
  on it. **(proved)**
- A call or an interview takes your first open day from the end of its wait, or from today if that's
  later. Any other step that falls on a weekend moves to Monday. **(proved)**
- A booked date replaces its step's wait. It's lost if the step before runs past it. **(proved)**
- A step is late after its booked day or, if it has none, after the first working day on or after the
  end of its longest wait, whatever your free days. That wait is then drawn again from today.
  **(proved)**
- For the earliest answer, a step whose booked day has gone by is taken to have happened on that day,
  unless it's the last step or its booking was lost. No answer is before today. **(proved)**
- Every step's dates are exact by these rules. Unless it's overdue, an employer could really take
  until the latest, and still keep to your estimates. **(proved)**

### Verdicts

Your best offer is the highest-ranked one that hasn't expired. Each open application that you prefer
to it gets the first of these verdicts that fits, by that offer's deadline. **(proved)**

| Verdict | When it's given |
|-|-|
| Safely in time | Its latest answer is before the deadline's day, it isn't overdue, and any day that it has promised is before the deadline too. |
| Promised in time | It has dates, and has promised a day from today to the eve of the deadline. |
| Too late at this pace | Even its earliest answer is after the deadline. |
| Overdue | Its next step is late, or its promised day has gone by. |
| Needs a free day | It has no dates. |
| Could go either way | None of those fits, as when it could answer on the deadline's own day. |

- A safe employer answers before the deadline's day, so long as each step keeps to your estimate or
  its booking, and your open days stay as they are. **(proved)**
- No change to your free days, or to another employer's bookings, makes an "Overdue" employer safe.
  You have to update its own card, as by entering its booking. **(proved)**

### Promised days

- You record, change or remove a promised day in an open application's form.
- A new promise can't be before today, and a promise ends with an offer or a closing. **(proved)**
- A promise makes nobody safe. **(proved)**
- It never shortens your estimate. If it's after your latest date for the answer, it's shown as that
  date. Once it has gone by, your estimates count again.

### What to do next

- You're told to hurry exactly the employers with one of the last four verdicts. **(proved)**
- If such an employer's next step was booked for a day that has gone by, and isn't its last, you're
  first told to tick that off. That's once for each employer, by preference.
- You're told of a day to free, if that alone would make one of them safe.
- A day that you're told to free isn't booked. A day that a draft offers for a meeting is free,
  unbooked and before the deadline. **(proved)**
- Your other offers are drawn too, and one that ends sooner than your best is pointed out.
- Until you accept, any advice to withdraw is in favor of your best offer. It lists exactly the open
  applications and unexpired offers that you rank below that. **(proved)**
- Two employers may be safe on the same free day, but you're told. Of those with a verdict, take the
  ones with a call or an interview whose latest date is that day, and which has no booking that
  holds. There's a note exactly when there are two or more, and one is safe. The notes are in date
  order, and each names them by preference. **(proved)**
- Such a note changes no verdict or draft. A meeting counts for it even if a later one finds no free
  day, but not if its booked day has gone by, since it has probably happened.

### Asking for more time

- There's no request unless someone has to be hurried or you've already sent one, and never one for a
  firm deadline. **(proved)**
- You ask for the date that you've chosen if that's after the deadline, and otherwise for the
  suggestion. **(proved)**
- The suggestion is a working day, from 1 to 14 days after the deadline. Where such a day can, it
  beats each hurried employer's longest estimate. A promised day takes the place of both estimates,
  here and in the next rule, and an employer with no dates doesn't count. **(proved)**
- An employer that couldn't answer inside those days, even at its quickest, never lengthens what
  another calls for. If only such employers need more time, the suggestion is the last working day
  inside the 14, and you're warned that they'd have to speed up too. The warning leaves out any that
  could beat a later date that you've chosen. **(proved)**
- "−" and "+" move the date by one working day, even past the 14, and stay where they are on the
  screen.
- An extension changes no verdict until you record it with "They agreed…".
- "They said no" marks the deadline as firm, until you remove the mark from its card. You're still
  told whom to hurry.
- A firm mark also ends when the offer or its deadline changes. **(proved)**

### The "Sent" mark on a request

- A request stops counting as sent if the deadline that it gives, or asks for, changes.
- A missed promise leaves "Sent" ticked. Unticking "Sent" keeps the date that was asked for.

### Accepting an offer

- "Accept…" is on every offer, even an expired one. It shows a draft, and names the open applications
  and unexpired offers that you rank higher. Nothing but your own line changes until you press "I’ve
  accepted".
- That succeeds exactly when the application that you opened is still an offer, and no other is
  accepted. It changes nothing else, and nothing at all if it's refused. No board has two accepted
  offers. **(proved)**
- The reason for a refusal takes the draft's place as soon as it's known.
- An accepted offer reads "Accepted" on any day, and nobody is then hurried. **(proved)**
- Nor is anyone asked for time. An acceptance ends when you take it back or move its card out of
  Offer, but not when its deadline changes. What you've closed stays closed.

### Farewells

- There's a farewell only if another application is accepted. Every other unexpired offer then has
  one that declines, soonest first, and every open application one that withdraws. Nothing else has
  either. **(proved)**
- Otherwise they follow your ranking, and nobody gets two.
- The days found for a withdrawal to cancel are exactly those of its calls and interviews that are
  booked for today or later. **(proved)**
- A farewell is marked as going to your new employer exactly when the two names differ only in case,
  if at all. **(proved)**
- Its move, heading and subject then speak of your other application or offer, and its letter says
  that your acceptance stands.
- Ticking "Sent" closes just that application, and only while another is accepted. **(proved)**
- Its card then reads "Declined" or "Withdrawn", until you open it again.

### Keeping other employers out of a draft

A draft is made of fixed wording, dates, your own line, and four details: the employer, the role, the
contact and your name. You can't edit the rest on the page, so what's copied is what was screened.

- A detail or your line, saved or still being typed, is withheld exactly when it mentions another
  employer on your board, and the draft is flagged exactly then. A name that differs only in case is
  the same employer. **(proved)**
- Nothing that was withheld, and no other text on the board, can get into a subject or a body.
  **(proved)**
- A withheld line stays in its box, and you're told which employer it might point to. It's screened
  each time, so adding or deleting an employer can take it out or bring it back.

These are the mentions. Finding them is proved, once a text and a name have been split into words and
initials. That splitting, and ignoring case and accents, are only tested.

- Any word of a name counts, as do several in a row, with any spacing or punctuation. So "JPMorgan"
  mentions J.P. Morgan, "ex-Disney" mentions The Walt Disney Company, and a contact called Morgan
  mentions Morgan Stanley.
- Lone letters and the common words in names.stet, such as "Bank" and "Inc", don't count by
  themselves, unless they're the name's first word other than "the".
- A capital or a change of script starts a word too, so "Exxon" mentions ExxonMobil.
- The initials of a name's first two or more words count, as in "BCG".
- A mention counts inside a longer word, as in "Googler", unless it's of four Latin letters or fewer,
  like Meta in "metadata".

### Your own line, and "Sign as"

- Every draft has a box, "Add a line of your own". It takes up to 300 Unicode code points, once the
  spaces at its ends are dropped, and turns down a key or a paste that would make it longer. A line
  break becomes a space.
- A line belongs to one application and one of the five kinds of letter. Unless it's empty or
  withheld, it's a paragraph just before that draft's closing, and it's in no other. **(proved)**
- Writing a line changes just that line, so it accepts nothing and marks nothing as sent. Moving a
  card, ticking off a step, accepting and closing keep it, and saving a form never gives it to
  another application. **(proved)**
- It stays through any change of dates, stage, name or firm mark, and in backups, until you change it
  or delete the application. It changes no verdict, date or move.
- Drafts follow a line or your name as you type. So nothing moves as you leave a box, and your first
  press of "Copy", "Open in email" or "Sent" counts.
- A box is saved, as one change, when you leave it or press Enter. A line is also saved when its draft
  goes, as it does if you close "Accept…" with Escape.
- A box keeps the spaces at its ends for as long as it has the cursor, through Enter or a look at
  another tab. If you change that very line or name in the other tab, the box shows the newer one.

### An application's form

- A form opens with the application's own details, stage and dates, and points out your mistakes.
- It gives each step as its row reads, so a row that you leave alone keeps its step. Saved as an
  offer or as closed, it keeps the steps that it had when you opened it. **(proved)**
- Choosing one stage and then another is the same as choosing just the second. **(proved)**
- It makes an offer only with the deadline that's in it, and never accepts one. **(proved)**
- It saves only the parts that you changed, and so keeps what another tab did to the rest. The steps
  and the start of the wait are one part. If two tabs change the same part, the later save wins.
- That merging keeps whatever you changed, apart from a promise on an application that's no longer
  open. It never changes an offer or a closing that you left alone, and does nothing if you changed
  nothing. **(proved)**
- A form changes or deletes only the application that you opened, which it knows by its number, its
  employer and a stamp. Saving is turned down exactly when that's no longer on the board, as when
  another tab has deleted or renamed it, and then changes nothing. **(proved)**
- The form then stays open with your typing, and says why.
- Whatever a form adds has no lines, and gets a new stamp. A backup's application that has no stamp
  gets one too, and so counts as another, unless it's on the board exactly as it was. **(proved)**
- Stamps are random, so each is different.

### The example, backups and Undo

- Changes can be undone, and the foot of the page has backups.
- Saving an employer of your own in the example leaves only that application. If you made it by
  renaming the example's offer, it's still an offer, with the made-up deadline unless you changed it.
  Your free days stay as they were, so the example's Tuesdays and Thursdays stay too. **(proved)**
- You're asked before the board is cleared, or replaced by a backup or the example. That's skipped
  only if it's blank, or is the example and you haven't signed it, whatever else you changed there.
  **(proved)**
- A saved board or a backup is checked as it's read. It's refused if it repeats an id, has two accepted
  offers, has a wait or an application's date that's out of range, or has a line that's too long or
  holds a newline.

## Limits

- A draft can offer one employer the day that makes another safe, with no note.
- Dates show no year.
- A draft can still hold a nickname ("PwC"), another spelling ("Mueller"), a short name inside a word
  ("acmecorp"), an employer that isn't on the board, or "Monday" when you've applied to monday.com.
- The screening sometimes withholds too much. A line is screened as strictly as a role, so "travel"
  keeps it out when Tern Travel is on your board, as "me" does for Mercy Energy. Reword it, or add it
  in your email.
- "Cobalt" and "Cobalt Inc" are two employers. If you accept one, the letter to the other says that
  you've accepted another position, so give them the same name first.
- Until you accept, the advice to withdraw names another application to the offer's employer by its
  role. If it has no role, that reads just "withdraw from Cobalt".
- Each key in "Sign as" screens every draft again. That takes under 0.1 s with 50 drafts, and nearly a
  second with 300.
- A reload loses a line that's being typed.
- On a phone, "Copied." can briefly cover a "Copy".
- The board is in the browser's ordinary storage, so a browser that's killed can lose its last minute
  of saves.
- A damaged saved board can't be downloaded.
- An older version of the page ignores promises, firm marks, acceptances and your own lines, and
  drops them if it saves the board.

## The code

The code is in site/src. rules/ has the rules, with no state or views, and the slow model is
rules/model.tests. state.stet keeps the board, changes.stet changes it, and views/ draws it. The page
tests share the helpers in views/driver.tests.

It uses Stet's look, extra/sortable, extra/undo, uploads, icons, and the dialog, toasts, tooltips
and shortcuts widgets. These parts might have fit, and were left:

- **extra/data_table** was left since the timeline is a drawing whose rows are dragged, and the steps
  are a form. Neither is sorted or filtered.
- **extra/zoomable and extra/panes** were left since the timeline scrolls with its names and dates
  pinned, and its dates are buttons that should keep their size.
- **tabs and menus** were left since the drafts are meant to be seen with the timeline, and every
  command has room for a button.
- **range_slider** was left since a wait of up to a year is easier to type exactly.

# Offer Timing Board

An offer has come from your third choice, and your favorite is still interviewing. This page shows
who could answer before the offer expires, whom to hurry and how much more time to ask for, and it
drafts both messages. It has no server, and your board stays in your browser.

It's written in Stet, whose pages are experimental. It has been tried only in Chromium.

## Using it

    stet run --watch    # serves it at http://127.0.0.1:8080, with Node 22.15 or later
    stet release        # writes the site to site/dist

The first visit shows an example to play with. Clear it, and then:

1. **Add your applications,** with the shortest and longest likely wait for each remaining step, or
   an offer's last day. Tick off steps as they happen, or drag cards between stages.
2. **Rank them** by dragging the timeline's rows, and click the days on which you can interview.
3. **Send the drafts.** When an extension is granted, press "They agreed…".

Changes can be undone, and the foot of the page has backups.

## The rules that it keeps

The proofs are about the functions in site/src/rules. What the page draws from them is only tested.
So are the definitions that the claims share with the code: which days are working days, which are
free, and that two names match.

**An employer is safely in time only if its longest estimate beats the deadline.** It's proved that
an employer marked safe answers before the deadline's day, if each step keeps to your estimate or
its booking, whatever the mix of quick and slow steps. It's also proved that the ones to hurry are
exactly the open applications that you prefer to your best offer and that aren't safe. That the
forecast isn't later than it need be, the earliest date, noticing an overdue step, and taking booked
days out of your free ones are only tested.

**It never suggests withdrawing in favor of a job that hasn't been offered.** It's proved that each
withdrawal is in favor of an offer that hasn't expired, and is never from your best offer or from
anything that you rank above it. That the list leaves nobody out is only tested.

**A draft to one employer never names another.** A draft is made of fixed wording, dates and four
things that you typed: the employer, the role, the contact and your name. It's proved that none of
those four gets through if it mentions another employer on your board, and that the omission is
flagged. Recognizing a mention, and putting the draft together, are only tested.

**The suggested extension** is proved to end on a working day at most 14 days after the deadline,
and to beat the longest estimate of every preferred employer that such a day could.

Page tests read back the verdicts, dates, drafts and the positions of the bars. They also cover the
form, dragging, undo, backups, two tabs and the turn of midnight.

## Where the brief was silent

- An answer on the deadline's own day is possible, but isn't safe.
- With several offers, the deadline is that of the highest-ranked one that hasn't expired. The
  others are drawn too, and one that ends sooner is pointed out.
- Waits are in calendar days, up to 365. A call or an interview takes your next free day, looking up
  to a year ahead. Any other step that falls on a weekend moves to Monday.
- A booked date replaces its step's wait, and takes that whole day from other interviews. Two
  employers that haven't booked may both be counting on the same free day.
- An employer whose longest wait has run out is overdue, and isn't safe until you update it. Its
  longest wait is drawn again from today.
- An extension changes no verdict until you record that it was agreed. An employer that couldn't
  answer inside 14 extra days is hurried, but doesn't lengthen the suggestion.
- A mention is the first word of another employer's name, other than "the", in any case and with any
  accents. So Morgan Stanley on your board keeps a contact called Morgan out of other drafts.
  Nicknames, and employers that aren't on the board, aren't recognized. The fixed wording isn't
  screened, so a date still says "Monday" if you've applied to monday.com.
- Drafts can't be edited on the page, so that what's copied is what was screened.

## The code

site/src/rules has the rules, with no state or views. state.stet keeps the board, changes.stet
changes it, and site/src/views draws it. To check it, run `stet prove --thorough` and
`stet test --thorough --scripts`.

It uses Stet's look, extra/sortable, extra/undo, uploads, icons, and the dialog, toasts, tooltips
and shortcuts widgets. These parts might have fit, and were left:

- **extra/data_table,** since the timeline is a drawing whose rows are dragged, and the steps are a
  form. Neither is sorted or filtered.
- **extra/zoomable and extra/panes,** since the timeline scrolls with its names pinned, and its
  dates are buttons that should keep their size.
- **tabs and menus,** since the drafts are meant to be seen with the timeline, and every command has
  room for a button.
- **range_slider,** since a wait of up to a year is easier to type exactly.

# Reviews

## January 8, 2027, at 4e82c54

A second look at the same code. Two small bugs, both in using the page. I found no wrong verdict or
date by README.md's rules, and no line in the wrong letter. The review below still stands.

### What I tried

All of it was on the built page in Chromium, with a mouse, keys and emulated touch.

- **Long sessions:** 3,000 random actions. No letter had another's line or named another employer.
  At 35 points, the page matched a freshly loaded one, with Undo and Redo tried there too.
- **Being interrupted:** switching tabs, reloading and closing the tab in the middle of a line. Back,
  Ctrl+Z and repeated Escape in a form. Coming back to a cached page after another tab had saved.
- **Typing:** half-typed dates, retyping part of a date, Japanese composition, and a key in a full box.
- **Devices:** widths from 320 to 1280, repeated taps on one spot, blocked storage, and Thai, Arabic,
  Persian, Turkish and Japanese locales, in zones from UTC−11 to UTC+14.
- **Following the advice:** booking a day that a draft offers, the day after an interview, and a
  promise that's missed after you've hurried them.

Unless it says otherwise, each case has the ticket's board. Today is Monday, March 1, 2027. Acme is
first, with a decision of 5–24 days, and Cobalt is second, with an offer until March 12.

### Bug 1: on a phone, a second tap on "−" presses "They said no" or "They agreed…"

- **Input:** At a width of 412, tap the middle of "−" beside "Until Fri, Mar 26". Tap the same spot
  again, 0.6 s later.
- **The right answer:** The draft asks for Wednesday, March 24, as it does at a width of 1280. You
  only stepped the date back twice, and Cobalt hasn't replied.
- **What it did:** The first tap moved the buttons up 23 pixels, and the second marked Cobalt's
  deadline as firm. The request went, and the last move read "Answer Cobalt by Fri, Mar 12. That date
  is firm". A notice says so, and offers Undo. It's the same at 430, and on the example.
- **At other widths:** At 375 and 390, the second tap opens Cobalt's form with March 25 as its
  deadline, and Save records an extension that nobody gave. At 390, with a wait of 30–35 days, the
  fifth tap on "+" marks it as firm. At 1280, "+" moves away after one click, and further clicks on
  that spot do nothing.

### Bug 2: looking at another tab runs two words of your line together

- **Input:** Under "Hurry Acme", type "I really enjoyed meeting ", with its last space. Switch to
  another tab, as you would to check a name, and come back. The cursor is still in the box. Type
  "Priya.", and press "Copy".
- **The right answer:** "I really enjoyed meeting Priya." Only the spaces at a line's ends are to be
  dropped, and this one is in its middle.
- **What it did:** The box, the draft and the copied letter had "I really enjoyed meetingPriya."
  In the same way, "Sam " and then "Lee" in "Sign as" gave "SamLee".

### For the owner to decide

I saw each of these. They may be deliberate, but they could hurt someone.

1. **Should a draft offer a day that your safe favorite needs?** You're free only on Thursdays. Acme
   has an interview of 1–3 days and a decision of 1–3, and is "Safely in time" by way of March 4. Zed,
   ranked between it and Cobalt, has waits of 5–8 and 2–5. Zed's draft offers March 4, and there's no
   note about a shared day. Book it, and Acme "Could go either way".
2. **Should the day after an interview read "Too late at this pace"?** You're free only on Mondays,
   and Cobalt's offer ends on March 10. Acme's interview is booked for March 1, with a decision of
   4–7 days, so it's safe. On March 2 the page says "Even at their quickest they'd answer on Fri,
   Mar 12", and to send both requests. It calls Acme overdue, but doesn't say to tick off the
   interview, which makes it safe again.
3. **Should dragging a card within its column change your ranking?** Add Zed third, also at Deciding,
   and drag Acme's card below Zed's. Acme falls below Cobalt too, both drafts go, and you're to
   withdraw from Acme once you've accepted. There's no notice, as there is for a move between
   columns, and neither the page's help nor README.md says that this ranks them.
4. **Should a missed promise clear "Sent"?** Tick "Sent" for Acme, and record a promise of March 5. On
   March 8 Acme is overdue, but the move to hurry it is already marked "(sent on Mar 1)".
5. **Should unticking "Sent" let the date follow the suggestion again?** With a wait of 5–14 days, tick
   and untick Cobalt's "Sent", and then change the wait to 5–21. The draft still asks for March 16,
   which you never chose or sent. A link does offer the suggested March 23.
6. **Should anything of the example reach your own board?** If you add your own employer without
   clearing it, its made-up week of Tuesdays and Thursdays stays, and your drafts offer those days. And
   if Marlow Bank's form is open while another tab adds your first employer, Save gives you "Your offer
   from Marlow Bank", with no sign that it's made up.
7. **Should a reload save the line that you're typing?** It's already in the draft, but a reload with
   the cursor in the box loses it, without asking. Closing the tab keeps it.

## January 8, 2027, at f8ede37

One small bug. I found no wrong verdict or date, and no line in the wrong letter.

### What I tried

All of it was on the built page in Chromium, with a mouse, keys and emulated touch.

- **The proved rules:** 2,000 random boards against a model of my own, in four time zones, on dates
  that include a weekend, a change of clocks, a year's end and a leap day. Every verdict, range of
  dates, move, shared day and line agreed.
- **Lines and names:** the 300-character limit, odd and composed text, the email link, Undo, and 64
  pairs of an employer's name and a line.
- **Doing things twice, and changing them:** double clicks and taps, dragging, a change of stage and
  back, two tabs with a form or "Accept…" open, midnight, and the years 27, 9999 and 20277.
- **Saved work:** good, cut and invalid backups, Undo after opening one, a damaged saved board, and
  full storage.
- **Size:** with a long line in every draft, a change takes 0.2 s for 51 applications, and 2.5 s for
  301.

### Bug: "Copy" does nothing straight after you first type your name

- **Input:** Today is March 1, 2027. Acme is first, with a decision of 5–24 days. Cobalt is second,
  with an offer until March 12. "Sign as" is empty, as on any new board. Press "Copy" under Cobalt's
  draft. Type "Sam" in "Sign as", and go straight to the middle of "Copy" under Acme's draft.
- **The right answer:** Acme's draft is copied, signed "Sam". That's the button that was pressed, and
  it's what happens straight after typing a line, or changing a name that was already there.
- **What it did:** The name was saved, the buttons moved down 24 pixels under the press, and nothing
  was copied. The clipboard still held the letter to Cobalt ("Thank you again for offering me the
  position at Cobalt…"), ready to be pasted into an email to Acme. There was no warning, and the
  earlier "Copied." was still showing. I saw it at widths of 1280 and 390, and with a tap. A press on
  "Open in email" or "Sent" is lost in the same way.

### For the owner to decide

I saw each of these. They may be deliberate, but they could hurt someone.

1. **Should a line be screened as strictly as a role?** With these employers on the board, a line
   is left out, with a notice, for having "at" (AT&T), "I'm" (M&T Bank), "it's"
   (S&P Global), "can't" (T-Mobile), "is" (Intuitive Surgical) or "as an analyst" (Asana). The
   ticket's own line about "the design team" is left out if Design Bridge is there. You accepted too
   much withholding before there were lines.
2. **Should a line warn of what the screen misses?** "As an ex-IBMer" goes out with IBM on the board,
   "SocGen" with Société Générale, and "삼성" with 삼성전자. A withheld line that names Dynamo comes
   back into its draft, with no notice, when Dynamo is deleted. If you rename Acme to Zed, "I loved
   meeting Acme." is in the letter to Zed.
3. **Should renaming the example's offer keep it an offer?** Rename Marlow Bank to Quill, save, and
   add Zed. The page says "Your offer from Quill expires in 9 days", by the made-up deadline, and to
   withdraw from Zed once you've accepted it. The form does show that stage and date.
4. **Should a form left open bring back what another tab removed?** Saving it untouched brings back a
   deleted offer. If the other tab renamed the accepted Cobalt to Cobalt Inc, the next move is
   "Decline Cobalt by Fri, Mar 12", for the job that you took.
5. **Should a date in another year show its year?** A deadline mistyped as March 12, 2028 reads
   "Sun, Mar 12", and makes a wait of 20–40 days "Safely in time". The headline's "377 days" is the
   only plain sign.
6. **Should a damaged saved board be offered as a download?** The page shows the example with a
   warning, and one click on a weekday saves the example and ends the warning. The old text stays in
   the browser's storage, but the page gives no way to it.

# Reviews

## January 8, 2027, at f8ede37

One small bug. I found no wrong verdict or date, and no line in the wrong letter.

### What I tried

All of it was on the built page in Chromium, with a mouse, keys and emulated touch.

- **The proved rules:** 2,000 random boards against a model of my own, in four time zones, on dates
  that include a weekend, a change of clocks, a year's end and a leap day. Every verdict, range of
  dates, move, shared day and line agreed.
- **Lines and names:** the 300-character limit, odd and composed text, the email link, Undo, and 64
  pairs of an employer's name and a line.
- **Doing things twice, and changing them:** double clicks and taps, dragging, a change of stage and
  back, two tabs with a form or "Accept…" open, midnight, and the years 27, 9999 and 20277.
- **Saved work:** good, cut and invalid backups, Undo after opening one, a damaged saved board, and
  full storage.
- **Size:** with a long line in every draft, a change takes 0.2 s for 51 applications, and 2.5 s for
  301.

### Bug: "Copy" does nothing straight after you first type your name

- **Input:** Today is March 1, 2027. Acme is first, with a decision of 5–24 days. Cobalt is second,
  with an offer until March 12. "Sign as" is empty, as on any new board. Press "Copy" under Cobalt's
  draft. Type "Sam" in "Sign as", and go straight to the middle of "Copy" under Acme's draft.
- **The right answer:** Acme's draft is copied, signed "Sam". That's the button that was pressed, and
  it's what happens straight after typing a line, or changing a name that was already there.
- **What it did:** The name was saved, the buttons moved down 24 pixels under the press, and nothing
  was copied. The clipboard still held the letter to Cobalt ("Thank you again for offering me the
  position at Cobalt…"), ready to be pasted into an email to Acme. There was no warning, and the
  earlier "Copied." was still showing. I saw it at widths of 1280 and 390, and with a tap. A press on
  "Open in email" or "Sent" is lost in the same way.

### For the owner to decide

I saw each of these. They may be deliberate, but they could hurt someone.

1. **Should a line be screened as strictly as a role?** With these employers on the board, a line
   is left out, with a notice, for having "at" (AT&T), "I'm" (M&T Bank), "it's"
   (S&P Global), "can't" (T-Mobile), "is" (Intuitive Surgical) or "as an analyst" (Asana). The
   ticket's own line about "the design team" is left out if Design Bridge is there. You accepted too
   much withholding before there were lines.
2. **Should a line warn of what the screen misses?** "As an ex-IBMer" goes out with IBM on the board,
   "SocGen" with Société Générale, and "삼성" with 삼성전자. A withheld line that names Dynamo comes
   back into its draft, with no notice, when Dynamo is deleted. If you rename Acme to Zed, "I loved
   meeting Acme." is in the letter to Zed.
3. **Should renaming the example's offer keep it an offer?** Rename Marlow Bank to Quill, save, and
   add Zed. The page says "Your offer from Quill expires in 9 days", by the made-up deadline, and to
   withdraw from Zed once you've accepted it. The form does show that stage and date.
4. **Should a form left open bring back what another tab removed?** Saving it untouched brings back a
   deleted offer. If the other tab renamed the accepted Cobalt to Cobalt Inc, the next move is
   "Decline Cobalt by Fri, Mar 12", for the job that you took.
5. **Should a date in another year show its year?** A deadline mistyped as March 12, 2028 reads
   "Sun, Mar 12", and makes a wait of 20–40 days "Safely in time". The headline's "377 days" is the
   only plain sign.
6. **Should a damaged saved board be offered as a download?** The page shows the example with a
   warning, and one click on a weekday saves the example and ends the warning. The old text stays in
   the browser's storage, but the page gives no way to it.

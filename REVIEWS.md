# Reviews

## 9 January 2027, at 7023233
Three bugs were found. Unless it says otherwise, each case starts on 1 March 2027 with an empty book.

### Bugs, worst first
**1. Correcting a date and putting it back can lose a year's remembrance for good.**
- Input: 6 May 2027 is a feast. Ann is promised Edith for 3 days from 4 May, so she's given 7–9 May 2027. On 5 May the guest master corrects the date to 4 February by mistake, and at once corrects it back to 4 May.
- Right answer: Edith is still read on 7–9 May 2027. The promise has the date that it was accepted with, and those days are free and still to come. SPEC.md places every promise once for each year, and NOTES.md starts it on its next date after it was accepted. The open question there is about a year that a promise never had, and this one had it.
- What it did: both corrections were taken, and the promise now starts on 4–6 May 2028. The lists for 7–9 May 2027 are empty. Neither correction warned of that, and Ann's email just lists 2028 and 2029.
- It needs no feast. Walter is written in for 1 December. On 1 June, correcting him to 2 May has him read on 2 June 2027. Correcting him to 5 February first, and then to 2 May, leaves him no reading in 2027.

**2. Searching The book for a date that it shows finds nothing.**
- Input: write in Joan for 1 June. Open The book, where her row says "1 June", and search for `1 June` or `June`.
- Right answer: Joan's row, as `14 May` finds a promise for 14 May.
- What it did: "No results", so the guest master could take the promise to be missing. The same happened for `29 February` and `30 December`, and for `June` in a paste's preview. `Jun` finds her, and `2000`, which no row shows, finds every promise. Seen in Chromium, with `1 June` tried in both en-US and en-GB.

**3. A guest is told that there was no room, in a book with no other names.**
- Input: the same feast and promise as in bug 1. On 5 May the guest master removes the feast.
- Right answer: 6–8 May 2027, with a reason that's true: it waited for a feast, and its date has passed. README.md says that guests see why a date has moved.
- What it did: the dates are right, but Ann's page says "Moved. No room on one of its own days." The limit is 12, and no other name was ever on 4–6 May.

### For the owner to decide
Each was seen, and is what NOTES.md or README.md describes, or a gap that they leave.
- **A letter that was never printed can be marked as posted.** Print Mrs Hale's letter, have the date corrected, reload the screen, and mark them all. Nothing warns, the paper has the old dates, and she's no longer due. It can happen without a reload too: a letter that's refused as changed is swapped for the new one, under an alert, and the next "Mark all" marks that. NOTES.md says that marking them all never does so.
- **A marked letter can't be printed again.** If it comes back and her address is corrected, Mrs Hale isn't due another, and no screen offers one.
- **A guest can miss a move, with no sign on any screen.** With the mail relay down for 80 hours, the email about a corrected date never went. Nor did one to a guest who was disabled for an hour and then enabled.
- **Two callers with one name and no address become one correspondent.** "Mary" and "mary" at the door get one letter, with both families' names.
- **A correction can leave a long gap, or a very short one.** Read on 2 January 2028 and corrected that March to 31 December, a name is next read on 31 December 2029. Read on 31 December 2027 and corrected on 5 January to 1 January, it's read again on 6 January. Read on 4 March and corrected on 10 March to 14 March, it isn't read on that 14 March.
- **The two open questions in NOTES.md** behave as described there. In the first, the name is read the next day, before a letter could arrive.
- **A correction can be refused in an otherwise empty book.** On 10 December 2028, 40 days from 25 December can't be corrected to 15 January. He's told to wait until the wrong date has begun. Doing so puts the name on the list twice on 20 January 2029, as day 27 and day 6.
- **A correction can move an earlier promise,** against the ticket's rule, between the monastery's New Year and the daily job. In Auckland that's 13 hours. The job would have made the same move.
- **A promise can go unread year after year,** which the owner has settled with a warning. With ten promises for 40 days from 1 April, and a limit of 1 from 1 June 2029, the tenth's 2030 reading was put off to 2031, 2032 and then 2033.
- **One guest can have a name twice on a day,** if a guest master corrects their "Edyth" to their "Edith". The check for repeats also takes "O'Neil" and "O’Neil" for two names, and "Işık" and "IŞIK".

### Tried, with nothing else found
- In scenes: corrections before, during and after a remembrance, across New Year, and a reading list left open over midnight.
- On the built server: a visitor and another guest on 14 calls, joining at an invited address, six corrections and six pastes at once, `kill -9`, odd Unicode in names, and malformed pastes.
- The first release's data, with 400 promises, opened with the same dates and took a correction. Its 400 waiting emails each went once, after 15 minutes.
- In Chromium: two open forms, a double click on Accept, a request taken back while it's being declined, bad addresses, a phone's width, and printing letters and a long list, in dark mode too.
- With 5,000 promises, pasting 1,000 took 0.2 s, but refusing a limit of 1 took 8 s, and other saves waited for it. With 4,000 of 40 days each, that stopped at the server's limit of 10 s, and saved nothing.
- Not tried: setting the machine's clock back, and a real mail relay.

# Reviews

## 9 January 2027, at 7023233
Three bugs were found. Unless it says otherwise, each case starts on 1 March 2027 with an empty book.

### Bugs, worst first
**1. Correcting a date and putting it back can lose a year's remembrance for good.**
- Input: 6 May 2027 is a feast. Ann is promised Edith for 3 days from 4 May, so she's given 7–9 May 2027. On 5 May the guest master corrects the date to 4 February by mistake, and at once corrects it back to 4 May.
- Right answer: Edith is still read on 7–9 May 2027. The promise has the date that it was accepted with, and those days are free and still to come. SPEC.md places every promise once for each year, and NOTES.md starts it on its next date after it was accepted. The open question there is about a year that a promise never had, and this one had it.
- What it did: both corrections were taken, and the promise now starts on 4–6 May 2028. The lists for 7–9 May 2027 are empty. Neither correction warned of that, and Ann's email just lists 2028 and 2029.
- It needs no feast. Walter is written in for 1 December. On 1 June, correcting him to 2 May has him read on 2 June 2027. Correcting him to 5 February first, and then to 2 May, leaves him no reading in 2027.

**2. Searching The book for a date that it shows finds nothing.**
- Input: write in Joan for 1 June. Open The book, where her row says "1 June", and search for `1 June` or `June`.
- Right answer: Joan's row, as `14 May` finds a promise for 14 May.
- What it did: "No results", so the guest master could take the promise to be missing. The same happened for `29 February` and `30 December`, and for `June` in a paste's preview. `Jun` finds her, and `2000`, which no row shows, finds every promise. Seen in Chromium, with `1 June` tried in both en-US and en-GB.

**3. A guest is told that there was no room, in a book with no other names.**
- Input: the same feast and promise as in bug 1. On 5 May the guest master removes the feast.
- Right answer: 6–8 May 2027, with a reason that's true: it waited for a feast, and its date has passed. README.md says that guests see why a date has moved.
- What it did: the dates are right, but Ann's page says "Moved. No room on one of its own days." The limit is 12, and no other name was ever on 4–6 May.

### For the owner to decide
Each was seen, and is what NOTES.md or README.md describes, or a gap that they leave.
- **A letter that was never printed can be marked as posted.** Print Mrs Hale's letter, have the date corrected, reload the screen, and mark them all. Nothing warns, the paper has the old dates, and she's no longer due. It can happen without a reload too: a letter that's refused as changed is swapped for the new one, under an alert, and the next "Mark all" marks that. NOTES.md says that marking them all never does so.
- **A marked letter can't be printed again.** If it comes back and her address is corrected, Mrs Hale isn't due another, and no screen offers one.
- **A guest can miss a move, with no sign on any screen.** With the mail relay down for 80 hours, the email about a corrected date never went. Nor did one to a guest who was disabled for an hour and then enabled.
- **Two callers with one name and no address become one correspondent.** "Mary" and "mary" at the door get one letter, with both families' names.
- **A correction can leave a long gap, or a very short one.** Read on 2 January 2028 and corrected that March to 31 December, a name is next read on 31 December 2029. Read on 31 December 2027 and corrected on 5 January to 1 January, it's read again on 6 January. Read on 4 March and corrected on 10 March to 14 March, it isn't read on that 14 March.
- **The two open questions in NOTES.md** behave as described there. In the first, the name is read the next day, before a letter could arrive.
- **A correction can be refused in an otherwise empty book.** On 10 December 2028, 40 days from 25 December can't be corrected to 15 January. He's told to wait until the wrong date has begun. Doing so puts the name on the list twice on 20 January 2029, as day 27 and day 6.
- **A correction can move an earlier promise,** against the ticket's rule, between the monastery's New Year and the daily job. In Auckland that's 13 hours. The job would have made the same move.
- **A promise can go unread year after year,** which the owner has settled with a warning. With ten promises for 40 days from 1 April, and a limit of 1 from 1 June 2029, the tenth's 2030 reading was put off to 2031, 2032 and then 2033.
- **One guest can have a name twice on a day,** if a guest master corrects their "Edyth" to their "Edith". The check for repeats also takes "O'Neil" and "O’Neil" for two names, and "Işık" and "IŞIK".

### Tried, with nothing else found
- In scenes: corrections before, during and after a remembrance, across New Year, and a reading list left open over midnight.
- On the built server: a visitor and another guest on 14 calls, joining at an invited address, six corrections and six pastes at once, `kill -9`, odd Unicode in names, and malformed pastes.
- The first release's data, with 400 promises, opened with the same dates and took a correction. Its 400 waiting emails each went once, after 15 minutes.
- In Chromium: two open forms, a double click on Accept, a request taken back while it's being declined, bad addresses, a phone's width, and printing letters and a long list, in dark mode too.
- With 5,000 promises, pasting 1,000 took 0.2 s, but refusing a limit of 1 took 8 s, and other saves waited for it. With 4,000 of 40 days each, that stopped at the server's limit of 10 s, and saved nothing.
- Not tried: setting the machine's clock back, and a real mail relay.

## 9 January 2027, a second review, at 861ef99
This one looked where the first didn't, and found two more bugs, both at the turn of the year. The first review's bugs weren't tried again, and the code hasn't changed. Each case starts on 1 March 2027 with an empty book, unless it was run on the built server, whose date was 9 January.

### Bugs, worst first
**4. A guest is never emailed about a year that's moved as it's added to the book.**
- Input: the zone is Pacific/Auckland, and Ann is promised Edith on 4 May. At 10:00 on 1 January 2028, by the monastery's clock, the guest master enters a feast on 4 May 2030, a year that he's now offered.
- Right answer: Ann is emailed 5 May 2030, and he's told that one remembrance has moved. NOTES.md emails a guest when the dates move, and counts a move from a remembrance's own date. Her last email said "We'll write again if a date moves."
- What it did: Edith went to 5 May 2030, the count of moves was 0, and no email had gone 30 hours later. Entered at 14:00 instead, the same feast counts 1 and emails her.
- It also happens in UTC, at any hour. Ann is promised Edith on 4 May, Bo is promised Tom on 4 May, and the limit is 1 from 1 June 2029. Tom's 2030 is put on 5 May, marked as moved, and later his 2031 and 2032 are on 5 May too. On 4 May 2030 Bo's only email is still the first, which gives 4 May for every year in it. So he could come on the wrong day.

**5. On New Year's morning, a feast that moves nothing can be refused as leaving the book too full.**
- Input: the zone is Pacific/Auckland. Ten different names are written in for 40 days from 1 April, and the limit is 1 from 1 June 2029. At 10:00 on 1 January 2028 the guest master enters a feast on 6 January 2028.
- Right answer: it's taken, since no name is near that day. It's the new year that's too full, and NOTES.md says that a new year is never refused for want of room.
- What it did: "The book is too full for that. A remembrance due on 1 April 2030 wouldn't be over within a year. Allow more names in a day first." At 14:00 the same feast is taken, and moves nothing.

### For the owner to decide
Each was seen, and is what NOTES.md or README.md describes, or a gap that they leave.
- **A guest master who has been removed can get back in by an invitation that he sent before.** Ann, a guest master, invites a second address of hers as a guest master. She's made a guest and disabled, and then uses the link. The new account read the correspondents, and disabled the one who had removed her. People shows the invitation, but not who sent it.
- **A name that's written in for the wrong correspondent stays in their letters for good.** A promise can't change hands, so it has to be released. Ada Okoro, written in for Mrs Hale and released at once, is in Mrs Hale's first letter, and still in the one of June 2029, among "the names that you gave us".
- **A correspondent who is entered twice can't be made one again.** Type "Mrs Hale" in full and tab on, without picking her or giving her address. Nothing warns of a second Mrs Hale, and her Walter is taken again and listed twice on 4 May. Giving the second the right address is refused.
- **Names can be read on a feast, and the guest master can't stop it.** Walter has 40 days from 28 December. On 1 January, adding the suggested feasts is refused whole, since he runs through Epiphany. Epiphany is still refused after he's released.
- **The house's own feast can drop out of the suggestions.** "Dedication" on 14 April 2027 isn't suggested for 2028, when that's Good Friday, and so not for 2029 either. And Corpus Christi, entered on 27 May 2027, is suggested for Saturday 27 May 2028.
- **A wrong time zone can skip the rest of a day's list, and can't be undone.** At 07:00 on 2 March in Los Angeles, choose Sydney and go straight back. "Today" stays 3 March, and Edith's 2 March is shown as read. The form doesn't ask first.
- **A request doesn't say which account made it.** A stranger joins as "Ann", and both the queue and the request's page say only that Ann asked. The guest master could accept it as hers, or disable the wrong Ann.

### Tried, with nothing else found
- Mail, from the built server to a small SMTP relay on the same machine, over 33 minutes: an address that's refused for good, one that's put off twice, a date corrected while its email was being sent, "zoë@" and "o'neil+x@", and a SITE_URL that ends in a slash. Every email that could go went once, with the right dates and link.
- Accounts: two guest masters demoting each other at once, 30 times, inviting a member, a withdrawn or used link, restarting with ADMIN_EMAIL demoted, disabled or a guest's, and a monk demoted with his list open.
- Data from 95199fd, with 204 promises, 70 correspondents and some letters marked, opened the same and took a correction. A journal cut short, a second server on the same data and a missing folder with DATA_THERE each stopped the start, and said why.
- A date correction whose reply was lost, followed by a restart, was saved once.
- In Chromium: two guests at one browser, markup in names, printing with a toast or a notice showing, the letters after Back, pasting from the clipboard with a cell of two lines, two people correcting the words, releasing while the date is corrected, a double click on a limit's Cancel, and the pickers for correspondents and zones.
- With 4,000 promises on 2 November, each save took under 0.4 s. Their 4,000 letters opened in 3 s, and were marked in about 5.
- Not tried: setting the machine's clock back, a relay with TLS or a login, and out/backup, since this machine lacks the tool that `stet deploy` needs.

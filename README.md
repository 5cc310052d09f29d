# Guest Wing Remembrance Book

A monastery's book of promised prayers. **Guests** ask for a name to be read each year, on one day or several in a row, and see their dates and why any has moved. **The guest master** answers the requests, enters each year's feasts and sets how many names are read in a day. He also writes in requests for **correspondents,** who ask by letter or at the door, pastes in the old paper book, corrects dates that were copied wrongly, and prints the letters that they're due. **Monks** read each day's list from a screen or a printout. NOTES.md has the rules, and two questions that are still open.

    ADMIN_EMAIL=you@example.com ADMIN_PASSWORD=a-long-password stet run --watch

Open http://127.0.0.1:8081 and sign in with those, as the guest master. Invite the monks from Settings, under People and roles. Guests join by themselves. With no mail settings, each email is printed, including the codes for joining. It needs Node 22.15 or later, and test/full_book.py needs Python 3. The tests of pasting and printing need Chromium.

A guest can't repeat a name by changing its case, its white space or its unseen characters. Other look-alikes, such as a Cyrillic "а" for a Latin "a", are left to the guest master, who reads each request before accepting it.

The book's screen leads to writing in, pasting and the correspondents. Mark letters as posted before leaving their screen, since opening it again shows them afresh, and the app can't tell what was printed.

Any guest master can demote or disable another.

## What's proved, and what's only tested
The proofs are about calls that return, so none says that the search for room ends, or that nothing panics. They trust Stet's store, and take today's date as `State.today` gives it, so setting the machine's clock back past midnight would reopen a day's list.

**Proved of the rows that rewriting the book saves** (src/book.stet, in the terms of src/book_spec.stet):
- Each year of each promise that hasn't begun is placed once, with all of its days in a row, after today, and never before its date. No other row is touched.
- Each gets the first days with room, where only remembrances that have begun, promises accepted earlier, and its own earlier years can take its room. So it moves only if one of its days is barred or full, or its date has passed while it waited, or had passed when it was corrected.
- None is put on a feast, or takes a day over its limit. A day's limit is the last one to have started, or 12 before the first.
- An anniversary is on its own day of its own month, except that 29 February is the 28th in a common year.
- The check for a full book refuses exactly when a remembrance that's new or put off wouldn't be over before its next anniversary.
- A release ends a promise with a year that had begun, or leaves it no years at all. That the years before that one had begun too is only tested.

**Proved of every change,** whichever mutation or job makes it (`State.rules` and src/book_rules.stet):
- Nobody asks in another account's name, and a request never changes hands. A guest can't change another's request, release another's promise, or change the words of a request that's been answered.
- Only a guest master answers a request, corrects a promise's date, or sets the feasts, the limits or the time zone. An answer is final, and an accepted request is never erased.
- Only a guest master adds or changes a correspondent, writes in a request for one, or marks a letter as posted.
- Every promise has exactly one whole remembrance for each of its years in the book. A new promise goes at the end. Afterward it can only have its date corrected or be released, and keeps its number, its request and its number of days.
- A new promise starts on its next date after today. A change to the book leaves it written for this year and the next two, and so does each run of the daily job.
- What has begun is never moved or removed, and no feast or limit changes for today or earlier.
- A new promise, a corrected date, a new feast or a change of limit never puts a remembrance off into its next anniversary, in the years that are written. A release, a removed feast and a new year can, even for good (NOTES.md). So nothing proves that a remembrance is ever read.

The rules about releasing and about one remembrance a year are proved of a book that this program has written from the start. Rows that another release saved are checked when the server starts.

**Proved of a corrected date that's accepted** (`correct_date` in src/book.stet):
- Each year that had begun keeps its days and the date that it had, and each year after the last of those has the new date.
- None of the promise's years to come is left waiting into its next anniversary.
- It moves no promise that was accepted earlier, provided that each remembrance had the first days with room, and no new year was waiting to be added. Each change is checked to leave the book that way. That it stays so as days pass is only tested.
- The first year that's worked out for a promise that has never begun adds no year whose date has passed, and drops none whose date came after it was accepted. That it does move when it should is only tested.

Refusing a repeat or an old form, that the words stay the same, that choosing the same date changes nothing, and who is emailed are only tested.

**Proved of the monks' lists and the guests' dates** (src/reading.stet and src/years.stet): a day's list, past or to come, has one line for each saved remembrance that falls on that day, in the order of acceptance, and no others. The dates that are worked out for a promise cover exactly the days of its saved remembrances. Looking up a promise's words, a line's "day 2 of 3", and that a guest is given their own promise's dates are only tested.

**Proved of the guest master's reminders** (src/reminders.stet): they hold a warning exactly when a remembrance that hasn't begun won't be over before its next anniversary. Its count and its date, and that the page shows it, are only tested.

**Proved of a paste** (src/old_book.stet): if confirming succeeds, every line could be read, and each has a new promise with its date, days and words, in the lines' order, after every earlier promise. Those earlier promises are unchanged. The store saves all of a change or none. Reading the columns, finding repeats, choosing each line's correspondent and the preview are only tested, as is that a paste gives what writing in its lines one by one would.

**Proved of the letters to post** (src/post_due.stet and src/post.stet): the server lists a correspondent exactly when the rule in NOTES.md says that they're due, going by the saved book and by what's saved of their last letter. Marking a letter never saves a day on which the name isn't read. That it saves all that the letter gave, that a changed letter isn't marked, the rest of a letter's contents and the count on the first screen are only tested.

**Proved of what a guest is sent** (src/privacy.stet): changing the name, the note or the reply in someone else's request, or a correspondent's name or address, makes no difference to what `account.me` or any export in src/requests.stet returns or refuses, apart from a new request's id, which isn't compared. The same goes for a monk who calls those. The reading list and the calendar refuse every guest. The compiler checks that only src/access.stet can look at a request's saved words, or at a correspondent's saved name and address, though the index that finds a correspondent holds those too, in the form in which they're compared. The proof doesn't cover timing, emails, the exports for signing in, or an export that's added later. A guest can tell from their own dates that a day is full.

**Checked before each change is saved,** by code that's separate from the placing: those rules about changes, apart from that the daily job does its work, and three that aren't proved of every change. No day is overfilled, even by remembrances that have begun. Each remembrance still to begin has the first days with room, which catches a change that forgets to rewrite the book. And no change turns the date back. It's also checked that a correction gives its date to just the years that haven't begun, and moves no earlier promise unless it also adds a new year, that no two correspondents are the same, that none is removed, and that their requests are accepted. A change that fails these saves nothing.

**Only tested:** that a valid request, answer, correction, feast or limit is accepted; that a monk isn't refused a list; that the guest master's queries refuse everyone else, and a monk's list has no notes; that the server runs the daily job; time zones; repeated and blank names, and the limit of 30; which correspondent a typed name and address is; the preview of a request's dates; which dates are provisional; the cause that a refusal gives; the suggested feasts; the emails, including that the last one about a promise gives only days that are kept, and that none is about a correspondent's promise; and all that the page shows. The tests include generated years of changes, with runs of up to 40 days and leap days, and generated histories that check the emails, the lists and who is due a letter, as well as old screens, simultaneous answers, corrections and pastes, and crashes. The built server is given a book of 1,500 promises, and then two pastes of 1,000 of the longest lines, and two corrected dates. That each letter starts a sheet of paper was only checked by hand, in Chromium.

    stet prove --thorough && stet test --thorough --scripts

## The code
- src/state.stet is what's saved, and src/access.stet says who may see and do what. src/book.stet turns promises into dates with src/placing.stet. src/routes.stet lists the files that the page calls.
- src/redating.stet corrects a promise's date, src/letters.stet emails guests, and src/post.stet has the paper letters to correspondents.
- site/src/ has a file for each screen, and share/ has what both sides use.
- The page uses Stet's look, data table, dialogs, toasts, menus and combobox, and code_view's field for the paste, since that numbers the lines. It leaves the data table's grid and its clipboard reader, since a paste is plain lines in which quotation marks mean nothing. The letters aren't a table either, since each is shown whole. It leaves widgets/tabs, since each year and month is a link with its own address. The calendar is a grid of links, and not a data table, since it has no rows to sort or filter.

## Putting it online
Stet's pages are experimental, and `stet doc KNOWN.pages` lists their known bugs.

For a hosting service, run `stet release --verify --target x86_64-linux-gnu` and then `stet deploy docker`, which adds a Dockerfile and out/backup. Ship everything in out/, and give it these settings. `stet doc DEPLOY BACKUPS` has the rest.
- HOST=0.0.0.0 serves other machines, and PORT is 8080 by default. HOSTS lists the names that people call it by, separated by commas, such as notes.example.com or a router's nas.lan or nas.fritz.box. The server refuses any other, apart from an address or a local name such as localhost.
- STET_BEHIND_PROXY=https says that a proxy in front of it handles TLS. With no proxy, as on a local network, set it to `none`. Passwords and cookies then travel unencrypted.
- DATA is the folder that it saves in, which has to be on a disk that lasts. After the first start, set DATA_THERE=1, so that it won't start empty if that disk is missing. Back it up with `out/backup --from FOLDER --to NEW_FOLDER`, and never with cp.
- Data from any earlier release opens as it is. Back it up before upgrading, since an older release can't be used on it afterward.
- ADMIN_EMAIL and ADMIN_PASSWORD add a guest master. Use an address that's yours, since its mail can reset the password. If no guest master can sign in, a new address adds another.
- SMTP is the mail relay's HOST:PORT, and SMTP_LOGIN is user:password@HOST if it needs a login. MAIL_FROM is the sender's address, and SITE_URL is where a mail's links lead.

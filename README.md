# Guest Wing Remembrance Book

A monastery's book of promised prayers. **Guests** ask for a name to be read each year, on one day or several in a row, and see their dates and why any has moved. **The guest master** answers the requests, enters each year's feasts and sets how many names are read in a day. He also writes in requests for **correspondents,** who ask by letter or at the door, pastes in the old paper book, corrects dates that were copied wrongly, and prints the letters that they're due. **Monks** read each day's list from a screen or a printout. NOTES.md has the rules.

    ADMIN_EMAIL=you@example.com ADMIN_PASSWORD=a-long-password stet run --watch

Open http://127.0.0.1:8081 and sign in with those, as the guest master. Invite the monks from Settings, under People and roles. Guests join by themselves. With no mail settings, each email is printed, including the codes for joining. It needs Node 22.15 or later, and test/full_book.py needs Python 3. The tests of pasting and printing need Chromium.

A guest can't repeat a name by changing its case, its white space or its unseen characters. Other look-alikes, such as a Cyrillic "а" for a Latin "a", are left to the guest master, who reads each request before accepting it.

The book's screen leads to writing in, pasting and the correspondents. Mark letters as posted before leaving their screen, since opening it again shows them afresh, and the app can't tell what was printed.

Any guest master can demote or disable another, which withdraws that one's unused invitations.

## What's proved, and what's only tested
The proofs have these limits:
- They're about calls that return. None says that the search for room ends, or that nothing panics.
- They cover the server, and not what the page shows, finds or prints.
- They trust Stet's store and the machine's clock. Setting that back past midnight would reopen a day's list.
- They don't say that a remembrance is ever read. A release, a removed feast or a new year can put one off, even for good (NOTES.md).

**Proved of placing the promises** (src/book.stet and src/book_spec.stet):
- Each year of a promise that hasn't begun is placed once, with all of its days in a row, after today, and never before its date. Placing changes no other remembrance.
- Each gets the first days with room. Only remembrances that have begun, promises accepted earlier, and its own earlier years can take that room. So it moves only if one of its days is barred or full, or its date has already passed.
- None is put on a feast, or takes a day over its limit. A day's limit is the last one to have started, or 12 before the first.
- An anniversary is on its own day of its own month, except that 29 February is the 28th in a common year.
- The book is called too full exactly when a remembrance that's new or put off wouldn't be over before its next anniversary.
- A release leaves no year after the last one that had begun. That every year which it leaves had begun is only tested.

**Proved of every change,** whoever or whatever makes it (`State.rules` and src/book_rules.stet):
- Nobody asks in another account's name, and a request never changes hands. A guest can't change another's request, release another's promise, or change the words of a request that's been answered.
- Only a guest master answers a request, corrects a promise's date, or sets the feasts, the limits or the time zone. An answer is final, and an accepted request is never erased.
- Only a guest master adds or changes a correspondent, writes in a request for one, or marks a letter as posted.
- Every promise has exactly one whole remembrance for each year, from its first until it's released or the book ends. But correcting its date can change which year is its first (see below).
- A new promise goes at the end of the book, and starts on its next date after today. Afterward it can only have its date corrected or be released. It keeps its number, its request and its number of days.
- A change to the book leaves it written for this year and the next two, and so does each run of the daily job.
- What has begun is never moved or removed, and no feast or limit changes for today or earlier.
- A new promise, a corrected date, a new feast or a change of limit never puts a remembrance off into its next anniversary, in the years that are written.

The rules about releasing another's promise and about one remembrance a year are proved of a book that this version has written from the start. Data from an earlier version is checked when the server starts.

**Proved of correcting a date** (`correct_date` in src/book.stet):
- Each year that had begun keeps its days and its old date. Each year after those has the new date.
- None of the promise's years to come is left waiting into its next anniversary.
- No promise that was accepted earlier moves, if the book was up to date: each remembrance had the first days with room, and no new year was waiting to be added. That it stays up to date from one day to the next is only tested.
- A promise that has never begun starts with the first of its new dates to come after the day it was accepted, whatever dates it had before. One that has begun keeps its first year. That the right day is saved as it's accepted is only tested, and an older promise goes by the day it was asked for.

**Proved of the monks' lists and the guests' dates** (src/reading.stet and src/years.stet):
- A day's list, past or to come, has one line for each saved remembrance on that day, and no others. They're sent in the order of acceptance, and the page groups them by intention.
- A promise's dates are exactly the days of its saved remembrances.

Finding the right words for a line, its "day 2 of 3", and finding the right promise for a guest are only tested.

**Proved of the guest master's warning** (src/reminders.stet): the server gives it exactly when a remembrance that hasn't begun won't be over before its next anniversary. Its count and its date are only tested.

**Proved of a paste** (src/old_book.stet): it's saved only if no line was found faulty. Each line that was read then has a new promise with its date, days and words, in the lines' order, at the end of the book. Earlier promises keep their numbers and their own dates, though this proof doesn't cover the days that they're read on. The store saves all of a paste or none. Reading the text into lines and columns, choosing each line's correspondent and the preview are only tested, as is that a paste gives what writing in its lines one by one would.

**Proved of the letters to post** (src/post_due.stet and src/post.stet):
- A correspondent is listed as due exactly when the rule in NOTES.md says so, going by what was saved when their last letter was marked. That may not be the letter that was printed.
- Marking a letter never saves a day on which the name isn't read.

That marking saves every day that the letter gave, that a changed letter isn't marked, the rest of a letter's contents and the count on the first screen are only tested.

**Proved of privacy** (src/privacy.stet):
- When a guest or a monk asks for a name, or opens, corrects, takes back or releases a request, the reply or refusal doesn't depend on anyone else's words. Those are the name, how to say it, the intention, the note and the guest master's reply, and a correspondent's name and address. The same goes for their list of names and their own account.
- The reading list and the calendar refuse every guest.
- Only src/access.stet can look at those saved words, apart from the index that finds a correspondent by name and address.

This is about words alone, so a guest can still tell from their own dates that a day is full. It doesn't cover timing, emails, signing in, a new request's id, or an export that's added later.

**Checked before each change is saved,** by code that's separate from the placing. A change that fails saves nothing. The checks repeat the rules of every change above, apart from the one about the daily job. They add these, which aren't proved of every change:
- No day is overfilled, even by remembrances that have begun.
- Each remembrance still to begin has the first days with room.
- No change turns today's date back.
- A request's words belong to whoever asked, which the privacy proof relies on.
- A correction gives its date to just the years that haven't begun, and starts the promise in the year that's said above. It moves no earlier promise, unless it also adds a new year.
- Each unused invitation whose sender was saved is from a current guest master.
- No two correspondents are the same, none is removed, and their requests are all accepted.

**Only tested,** besides what's named above:
- That a valid request, answer, correction, feast or limit is accepted, and that a monk isn't refused a list.
- That the guest master's screens refuse everyone else, and that a monk's list has no notes.
- That an invitation's sender is saved, that an older one is withdrawn along with any guest master's, and that other people's stay.
- Refusing a repeat, a blank name, a 31st waiting request or an old form.
- That correcting a date leaves the words alone, and that choosing the same date changes nothing.
- Which rows a search finds.
- Which correspondent a typed name and address is.
- The preview of a request's dates, which dates are provisional, the suggested feasts, and the reason that's given for a move or a refusal.
- Time zones, and that the server runs the daily job.
- The count of moves, and the emails: who gets one, whatever adds a new year, that the last about a promise gives only days that are kept, and that none is about a correspondent's promise.

The tests include generated years of changes, with runs of up to 40 days and leap days, and generated histories that check the emails, the lists and who is due a letter. They also try old screens, several people saving at once, and crashes. The built server is given a book of 1,500 promises, and then two pastes of 1,000 of the longest lines, and two corrected dates. That each letter starts a sheet of paper was only checked by hand, in Chromium.

    stet prove --thorough && stet test --thorough --scripts

## The code
- src/state.stet is what's saved, and src/access.stet says who may see and do what. src/book.stet turns promises into dates with src/placing.stet. src/routes.stet lists the files that the page calls.
- src/redating.stet corrects a promise's date, src/emails.stet emails guests, and src/post.stet has the paper letters to correspondents.
- site/src/ has a file for each screen, and share/ has what both sides use.
- The page uses Stet's look, data table, dialogs, toasts, menus and combobox, and code_view's field for the paste, since that numbers the lines. The table's search takes each word by itself, so site/src/date_search.stet first narrows the rows by whole dates. The page leaves the data table's grid and its clipboard reader, since a paste is plain lines in which quotation marks mean nothing. The letters aren't a table either, since each is shown whole. It leaves widgets/tabs, since each year and month is a link with its own address. The calendar is a grid of links, and not a data table, since it has no rows to sort or filter.

## Putting it online
Stet's pages are experimental, and `stet doc KNOWN.pages` lists their known bugs.

For a hosting service, run `stet release --verify --target x86_64-linux-gnu` and then `stet deploy docker`, which adds a Dockerfile and out/backup. Ship everything in out/, and give it these settings. `stet doc DEPLOY BACKUPS` has the rest.
- HOST=0.0.0.0 serves other machines, and PORT is 8080 by default. HOSTS lists the names that people call it by, separated by commas, such as notes.example.com or a router's nas.lan or nas.fritz.box. The server refuses any other, apart from an address or a local name such as localhost.
- STET_BEHIND_PROXY=https says that a proxy in front of it handles TLS. With no proxy, as on a local network, set it to `none`. Passwords and cookies then travel unencrypted.
- DATA is the folder that it saves in, which has to be on a disk that lasts. After the first start, set DATA_THERE=1, so that it won't start empty if that disk is missing. Back it up with `out/backup --from FOLDER --to NEW_FOLDER`, and never with cp.
- Data from any earlier release opens as it is. Back it up before upgrading, since an older release can't be used on it afterward. If a guest master was removed in the week before upgrading from a release that didn't save who sent invitations, withdraw any of theirs in People.
- ADMIN_EMAIL and ADMIN_PASSWORD add a guest master. Use an address that's yours, since its mail can reset the password. If no guest master can sign in, a new address adds another.
- SMTP is the mail relay's HOST:PORT, and SMTP_LOGIN is user:password@HOST if it needs a login. MAIL_FROM is the sender's address, and SITE_URL is where a mail's links lead.

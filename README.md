# Guest Wing Remembrance Book

A monastery's book of promised prayers. **Guests** ask for a name to be read each year, on one day or several in a row, and see their dates and why any has moved. **The guest master** answers the requests, enters each year's feasts and sets how many names are read in a day. **Monks** read each day's list from a screen or a printout. NOTES.md has the rules, and the questions that the brief left open.

    ADMIN_EMAIL=you@example.com ADMIN_PASSWORD=a-long-password stet run --watch

Open http://127.0.0.1:8081 and sign in with those, as the guest master. Invite the monks from Settings, under People and roles. Guests join by themselves. With no mail settings, each email is printed, including the codes for joining. It needs Node 22.15 or later, and test/full_book.py needs Python 3.

Any guest master can demote or disable another.

## What's proved, and what's only tested
**Proved of the placing** (src/placing.stet), for any feasts, limits and queue of remembrances that it's given:
- Each is placed once, with all of its days in a row, and never before the day that it wants.
- Each gets the first days with room, where only those ahead of it in the queue, or already begun, can take its room. So it moves only if one of its days is barred or full.
- None is put on a feast, or takes a day over its limit.

Making that queue from the book, working out dates, and finding which limit holds on a day aren't proved. Nor is it proved that the search ends.

**Proved of every mutation:** nobody asks in someone else's name, a guest can't change another's request, and only a guest master answers a request or sets the feasts, the limits or the time zone.

**Proved of the access checks** (src/access.stet): the one that opens a request lets in only its guest or a guest master, and the one for the reading list lets in only monks and guest masters. The compiler checks that no other code can look at a request's saved words.

**Checked before each change is saved,** by code that's separate from the placing (src/book_rules.stet): every promise has one whole remembrance for each of its open years, no day is overfilled, each remembrance has the first days with room in the order of acceptance, and what has begun is never changed. A change that fails these saves nothing.

**Only tested:** that no reply shows a guest someone else's name, or a monk a note; which year a promise begins and ends in, and that New Year adds one; time zones; the suggested feasts; the emails; and all that the page shows. The tests include old screens, simultaneous answers, crashes, and a book of 1,500 promises on the built server.

    stet prove --thorough && stet test --thorough --scripts

## The code
- src/state.stet is what's saved, and src/access.stet says who may see and do what. src/book.stet turns promises into dates with src/placing.stet. src/routes.stet lists the files that the page calls.
- site/src/ has a file for each screen, and share/ has what both sides use.
- The page uses Stet's look, data table, dialogs, toasts, menus and combobox. It leaves widgets/tabs, since each year and month is a link with its own address. The calendar is a grid of links, and not a data table, since it has no rows to sort or filter.

## Putting it online
Stet's pages are experimental, and `stet doc KNOWN.pages` lists their known bugs.

For a hosting service, run `stet release --verify --target x86_64-linux-gnu` and then `stet deploy docker`, which adds a Dockerfile and out/backup. Ship everything in out/, and give it these settings. `stet doc DEPLOY BACKUPS` has the rest.
- HOST=0.0.0.0 serves other machines, and PORT is 8080 by default. HOSTS lists the names that people call it by, separated by commas, such as notes.example.com or a router's nas.lan or nas.fritz.box. The server refuses any other, apart from an address or a local name such as localhost.
- STET_BEHIND_PROXY=https says that a proxy in front of it handles TLS. With no proxy, as on a local network, set it to `none`. Passwords and cookies then travel unencrypted.
- DATA is the folder that it saves in, which has to be on a disk that lasts. After the first start, set DATA_THERE=1, so that it won't start empty if that disk is missing. Back it up with `out/backup --from FOLDER --to NEW_FOLDER`, and never with cp.
- ADMIN_EMAIL and ADMIN_PASSWORD add a guest master. Use an address that's yours, since its mail can reset the password. If no guest master can sign in, a new address adds another.
- SMTP is the mail relay's HOST:PORT, and SMTP_LOGIN is user:password@HOST if it needs a login. MAIL_FROM is the sender's address, and SITE_URL is where a mail's links lead.

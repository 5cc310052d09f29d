# Guest Wing Remembrance Book

This web app keeps a monastery's book of promised prayers. A guest asks for a name to be read each year, on one day or on several in a row. The app finds the days for it, and moves it to the next days with room when one of its own is a feast or is full.

- **Guests** join by themselves, ask for names, and see their dates and why any has moved. They're emailed the answer, and again if a date moves.
- **The guest master** answers the requests, enters each year's feasts, and sets how many names are read in a day.
- **Monks** read each day's list from a screen or a printout.
- **Correspondents** ask by letter or at the door, and have no account. The guest master writes in their requests, or pastes them from the old paper book, and posts them letters with their dates.

SPEC.md is the owner's brief, and NOTES.md has the rules in full.

## Try it
You need Stet, and Node 22.15 or later. Start the server from this folder:

    ADMIN_EMAIL=you@example.com ADMIN_PASSWORD=a-long-password stet run

It saves in data/, and prints each email in the terminal. These steps take next year to be 2028, so use a later year if that has gone by.

1. **Ask, as a guest.** Open http://127.0.0.1:8080 and choose Create an account. Join as ann@example.com, with the code that's printed in the terminal. Choose Ask, enter Edith for 3 days in a row from 4 May, and send the request.
2. **Accept it, as the guest master.** Sign out, and sign in with the address and password in the command above. Edith is waiting under Requests. Choose Accept, and she's promised 4–6 May each year.
3. **Enter a feast.** Under Feasts, add Dedication on 5 May 2028. The app says "Added for 5 May 2028. 1 remembrance has moved." Edith's three days can't be split, so all of them move past the feast.
4. **Read the monks' list.** Open http://127.0.0.1:8080/reading?day=2028-05-06, which a guest master can see too. It has Edith under "For the departed", with "day 1 of 3 · moved from 4 May".
5. **Look as Ann again.** Her page, My names, now gives 6–8 May 2028, with "Moved. 5 May is a feast: Dedication." Her other years are still on 4–6 May.

In a real house, first set the time zone under Settings, and invite the monks from People and roles there. The Book screen leads to writing in, pasting and the correspondents, and a promise's own page corrects its words or its date. Print the letters under Letters, and mark them as posted before you leave that screen.

## Known limits
- An email is lost, with no sign, if the mail relay stays down for days or its guest is disabled.
- A letter that has been marked as posted can't be printed again.
- A name that's written in for the wrong correspondent stays in their letters, even once it's released. Two entries for one correspondent can't be merged, and two people with one name and no address become one.
- A wrong time zone can close today's list early.
- A house's own feast can drop out of the suggestions for the next year.
- A request shows its guest's name, but not their address.

## What's proved, and what's only tested
Stet proves these of the server, for every input:
- **Placing.** Each year of a promise is placed once, with its days in a row. It gets the first days with room, in the order that the promises were accepted, and is never put on a feast or over a day's limit.
- **The past.** A remembrance that has begun is never moved or removed, and no feast or limit changes for today or earlier.
- **A full book.** A new promise, a corrected date, a feast or a limit never puts a remembrance off into its next anniversary, in the three years that are written. If anything else does, the server warns the guest master.
- **A corrected date** holds for the years that haven't begun. It moves no earlier promise, if the book was up to date. That the book stays up to date from day to day is only tested.
- **The lists.** A day's list has one line for each remembrance on that day, and a promise's dates are those same days. Finding the right words for a line, and the right promise for a guest, is only tested.
- **Who may do what.** Only a guest master answers requests, corrects a date, or changes the feasts, the limits, the time zone or the correspondents. A guest can't change another's request or release another's promise. An answer is final.
- **Privacy.** When a guest lists, opens, makes or changes a request, the reply doesn't depend on anyone else's names or notes, or on who the correspondents are. The reading list and the calendar refuse every guest. This doesn't cover timing, emails or a new request's id, and a guest can still tell from their own dates that a day is full.
- **A paste** is saved only if every line could be read, and then each line has its promise, in order, at the end of the book. The reading itself is only tested.
- **Letters.** A correspondent is listed as due exactly when the rule in NOTES.md says so, going by the last letter that was marked. Marking one never saves a day on which the name isn't read.

The proofs trust Stet's store and the machine's clock, and those about every change start from a book that this version wrote. They don't say that a call ends or never panics, or that a remembrance which is put off is ever read.

Separate code also checks the rules of the book before each change is saved, and a change that breaks one saves nothing. It's checked there, and not proved, that each unused invitation whose sender was saved is from a current guest master, and that no two correspondents are the same.

Everything else is only tested. That includes:
- All that the page shows, finds and prints. That each letter starts a new sheet was only checked by hand.
- The emails, signing in, time zones, and that the server runs the daily job that adds each new year.
- That a valid change is taken, and that a repeat, a blank name or an old form is refused.
- That the guest master's screens refuse everyone else, and that a monk sees no notes.
- The previews, the reasons for a move or a refusal, the provisional dates and the suggested feasts.

The tests include the example above, generated histories, several people saving at once, crashes, and a built server with 3,500 promises. They need Python 3 and Chromium. To run the proofs and the tests:

    stet prove --thorough && stet test --thorough --scripts

## The code
- src/state.stet is what's saved, and the three files that end in _rules.stet check each change to it. src/access.stet says who may see and do what, and src/routes.stet lists the files that the page calls.
- src/book.stet turns promises into days with src/placing.stet. A promise begins in src/new_promise.stet, src/room.stet previews its days, and src/refusals.stet and src/repeats.stet say why one is refused.
- src/emails.stet writes to guests, and src/post.stet has the paper letters to correspondents.
- The tests share src/helpers.tests, src/book_helpers.tests and src/histories.tests.
- site/src/ has a file for each screen, and share/ has what both sides use.

The page uses Stet's look, data table, dialogs, toasts, menus and combobox, and code_view's field for the paste. It leaves the data table's grid and clipboard reader, since a paste is plain lines in which quotation marks mean nothing. It leaves tabs, since each year and month is a link with its own address. The letters and the calendar aren't data tables, since they have no rows to sort or filter.

## Putting it online
Stet's pages are experimental, and `stet doc KNOWN.pages` lists their known bugs.

For a hosting service, run `stet release --verify --target x86_64-linux-gnu` and then `stet deploy docker`, which adds a Dockerfile and out/backup. Ship everything in out/, and give it these settings. `stet doc DEPLOY BACKUPS` has the rest.
- HOST=0.0.0.0 serves other machines, and PORT is 8080 by default. HOSTS lists the names that people call it by, separated by commas, such as notes.example.com or a router's nas.lan or nas.fritz.box. The server refuses any other, apart from an address or a local name such as localhost.
- STET_BEHIND_PROXY=https says that a proxy in front of it handles TLS. With no proxy, as on a local network, set it to `none`. Passwords and cookies then travel unencrypted.
- DATA is the folder that it saves in, which has to be on a disk that lasts. After the first start, set DATA_THERE=1, so that it won't start empty if that disk is missing. Back it up with `out/backup --from FOLDER --to NEW_FOLDER`, and never with cp.
- Data from any earlier release opens as it is. Back it up before upgrading, since an older release can't be used on it afterward. If a guest master was removed in the week before upgrading from a release that didn't save who sent invitations, withdraw any of theirs in People.
- ADMIN_EMAIL and ADMIN_PASSWORD add a guest master. Use an address that's yours, since its mail can reset the password. If no guest master can sign in, a new address adds another.
- SMTP is the mail relay's HOST:PORT, and SMTP_LOGIN is user:password@HOST if it needs a login. MAIL_FROM is the sender's address, and SITE_URL is where a mail's links lead.

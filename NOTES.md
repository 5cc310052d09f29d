# Notes

## Open questions
- **Should guests be told of promises that were released before a release sent a letter?** They aren't, so such a guest's last letter may still list dates that won't be kept. The guest master can find them in The book, under Released, and write by hand. The other choice is to send them all the letter once, at an upgrade.

## Rules that always hold
Who may do what:
- A visitor sees nothing, and anyone may join as a guest.
- A guest asks for names, sees their dates, and can take back or release their own. Guests see only the names they asked for.
- A monk also sees each day's reading list and the calendar, but not who asked, a guest's note, or a request that hasn't been accepted.
- Only a guest master accepts or declines a request, enters feasts, sets how many names are read in a day, and gives roles. They may open any request.
- Nobody can ask in someone else's name.
- An answer is final, and after it only a guest master can change the request's words.

The book:
- Every promise is placed exactly once for each year, even if it moves past New Year.
- A promise starts on its next date after the day that it's accepted. 29 February is kept on the 28th in a common year.
- Consecutive days are never split, and never cut short.
- No name is read on a feast day, and no day has more names than its limit.
- Promises are placed in the order they were accepted, and that order never changes. So the first accepted also wins at New Year, when last year's remembrance spills onto the date of this year's.
- A remembrance moves only when one of its days is barred or full, and then to the next days with room.
- A move is counted from a remembrance's own date. Until it begins, it comes back toward that date when room opens, to tomorrow at the earliest.
- Today's list is closed, and changes begin tomorrow. But a guest master's correction of the words shows at once, on past lists too.
- What has been read, or has begun, is never moved or removed, and stays on the monks' lists.
- A release ends every year that hasn't begun.
- The monks' list for any day, past or to come, has exactly the names whose guests are shown that day.
- Once a guest's letters have gone out, the last one about a promise gives no coming day on which the name won't be read, unless their account was disabled.

## Other rules that a user would notice
- A request is for one name, on 1 to 40 days in a row. The same name and date can't be asked for twice by one person, even by correcting their own request, and each may have 30 requests waiting. A guest master's correction of someone else's request isn't checked for a repeat.
- Names are compared without their case, the spaces at their ends or Unicode's default ignorable characters, and any run of white space, line breaks included, counts as one space. Each name is kept as it was typed.
- A name to be read needs a letter or a decimal digit, in any script, that isn't one of those ignorable characters. That goes for asking and for anyone's correction, even one that leaves the name alone.
- A saved request whose name is blank or repeated by those rules still opens, can be accepted, and is read.
- The book is written for this year and the next two, and gains a year within a day of New Year.
- Twelve names are read in a day until the guest master says otherwise. A limit is from 1 to 1,000, holds from its date until the next limit, and replaces one that starts on the same date.
- A feast or a limit that would break into a remembrance that has begun is refused.
- A promise, a feast or a change of limit is refused if it leaves the book too full: if it would place a remembrance, or put one off, so that it wasn't over before its date came round again. So a long promise can keep a feast out.
- A release, a removed feast and a new year are never refused for want of room, so they can leave a remembrance waiting past its next anniversary, even until the limit is raised. The guest master's first screen warns of it until it has room or has begun. Nobody is emailed a warning.
- A guest can correct a request until it's answered. After that only a guest master can correct the words, and the date can't be changed.
- Taking back a request that's waiting or declined erases it. Releasing a promise ends it for good, but a remembrance that has begun is finished.
- A guest is emailed when their request is answered, its dates move, or its promise is released, whoever releases it. The letter goes 15 minutes after the last such change, and replaces one that's waiting. It has the dates and a link, but not the name.
- The letter about a release says that the name will no longer be read each year. If a remembrance has begun and isn't over when the letter goes, it gives those dates and says that they'll be finished. It gives no other dates to come, and doesn't promise to write again.
- A remembrance is shown as provisional until its year has at least one feast. If its days run or move past New Year, so must each year that they reach.
- Disabling a guest's account stops their emails, but their promises are still kept.
- "Today" is the monastery's, in the time zone that the guest master sets, which is UTC at first. Changing the zone never turns the date back.

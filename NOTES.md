# Notes

## Open questions
The brief leaves these open. Each says what the app does today.

- **Should a moved remembrance move back when room opens?** It does, until it has begun. So it's off its date only while it has to be, but a guest's dates can change more than once. If its own date has passed, it comes forward to tomorrow at the earliest, though the days that it had weren't barred or full: removing a feast on 3 March can bring a novena from the 11th to the 4th. The other choice is to leave it on the days that the guest was told.
- **Who wins at New Year,** when last year's remembrance spills onto the date of this year's? The promise that was accepted first, as on any other day.
- **When is 29 February kept in a common year?** On 28 February.
- **Can today's list change?** No, since it may have been read already. Changes begin tomorrow, and a promise that's accepted on or after its date begins the next year. But a guest master's correction of the words shows at once, on past lists too.
- **What if the book is too full?** A promise, a feast or a change of limit is refused if it would place a remembrance, or put one off, so that it wasn't over before its date came round again. So a long promise can keep a feast out: with forty days promised, the feasts have to leave forty in a row each year, or the promise has to be released. The other choice is to take the feast and let the promise wait.
- **May a remembrance ever wait longer than that?** Yes, after a release, a removed feast or a new year, which are never refused for want of room. The first two can let an earlier promise move back onto a later one's days. A new year can be too full if a low limit starts in the book's last year. Each New Year then puts the last promises off again, so **they aren't read at all until the limit is raised.** The guest master's first screen warns of any such remembrance until it has room or has begun, but nobody is emailed a warning. The other choices are to refuse such a limit, or to place every promise's earlier year before anyone's later one.

## Rules that always hold
Who may do what:
- A visitor sees nothing, and anyone may join as a guest.
- A guest asks for names, sees their dates, and can take back or release their own. Guests see only the names they asked for.
- A monk also sees each day's reading list and the calendar, but not who asked, a guest's note, or a request that hasn't been accepted.
- Only a guest master accepts or declines a request, enters feasts, sets how many names are read in a day, and gives roles. They may open any request.
- Nobody can ask in someone else's name.
- An answer is final, and after it only a guest master can change the request's words.

The book:
- Every promise is placed exactly once for each year, even if it moves past New Year.
- A promise starts on its next date after the day that it's accepted.
- Consecutive days are never split, and never cut short.
- No name is read on a feast day, and no day has more names than its limit.
- Promises are placed in the order they were accepted, and that order never changes.
- A remembrance moves only when one of its days is barred or full, and then to the next days with room.
- What has been read, or has begun, is never moved or removed.
- Once a guest's letters have gone out, the last one about a promise gives no coming day on which the name won't be read, unless their account was disabled.

## Other rules that a user would notice
- A request is for one name, on 1 to 40 days in a row. The same name and date can't be asked for twice by one person, even by correcting their own request, and each may have 30 requests waiting. A guest master's correction of someone else's request isn't checked for a repeat.
- Names are compared without their case, the spaces at their ends or Unicode's default ignorable characters, and any run of white space, line breaks included, counts as one space. Each name is kept as it was typed.
- A name to be read needs a letter or a decimal digit, in any script, that isn't one of those ignorable characters. That goes for asking and for anyone's correction, even one that leaves the name alone.
- A saved request whose name is blank or repeated by those rules still opens, can be accepted, and is read.
- The book is written for this year and the next two, and gains a year within a day of New Year.
- Twelve names are read in a day until the guest master says otherwise. A limit is from 1 to 1,000, holds from its date until the next limit, and replaces one that starts on the same date.
- A feast or a limit that would break into a remembrance that has begun is refused.
- A guest can correct a request until it's answered. After that only a guest master can correct the words, and the date can't be changed.
- Taking back a request that's waiting or declined erases it. Releasing a promise ends it for good, but a remembrance that has begun is finished.
- A guest is emailed when their request is answered, its dates move, or its promise is released, whoever releases it. The letter goes 15 minutes after the last such change, and replaces one that's waiting. It has the dates and a link, but not the name.
- The letter about a release says that the name will no longer be read each year. If a remembrance has begun and isn't over when the letter goes, it gives those dates and says that they'll be finished. It gives no other dates to come, and doesn't promise to write again.
- A remembrance is shown as provisional until its year has at least one feast. If its days run or move past New Year, so must each year that they reach.
- Disabling a guest's account stops their emails, but their promises are still kept.
- "Today" is the monastery's, in the time zone that the guest master sets, which is UTC at first. Changing the zone never turns the date back.

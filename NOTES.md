# Notes

## Rules that always hold
Who may do what:
- A visitor sees nothing, and anyone may join as a guest.
- A guest asks for names, sees their dates, and can take back or release their own. Guests see only the names they asked for.
- A monk also sees each day's reading list and the calendar, but not who asked, a guest's note, or a request that hasn't been accepted.
- Only a guest master accepts or declines a request, enters feasts, sets how many names are read in a day, and gives roles. They may open any request.
- Nobody gains a role by an invitation from someone who has since been demoted or disabled.
- Only a current guest master corrects a promise's date.
- Nobody can ask in another account's name. A guest master can write in a request for a correspondent, who has no account. It belongs to no account, not even his.
- Only current guest masters see or change correspondents, their letters and their requests. Monks see only what's read aloud.
- An answer is final, and after it only a guest master can change the request's words.

The book:
- Every promise is placed exactly once for each year, even if it moves past New Year.
- A promise starts on its next date after the day that it's accepted. 29 February is kept on the 28th in a common year.
- Consecutive days are never split, and never cut short.
- No name is read on a feast day, and no day has more names than its limit.
- Promises are placed in the order they were accepted, and that order never changes. So the first accepted also wins at New Year, when last year's remembrance spills onto the date of this year's.
- A promise whose date is corrected keeps its place in the book, and the correction moves no promise that was accepted before it.
- Until a promise has begun, a correction gives it a first year that depends only on its new date and the day it was accepted.
- A remembrance moves only when one of its days is barred or full, and then to the next days with room.
- A move is counted from a remembrance's own date. Until it begins, it comes back toward that date when room opens, to tomorrow at the earliest.
- Today's list is closed, and changes begin tomorrow. But a guest master's correction of the words shows at once, on past lists too.
- What has been read, or has begun, is never moved or removed, and stays on the monks' lists.
- A release ends every year that hasn't begun.
- The monks' list for any day, past or to come, has exactly the names whose guests are shown that day.
- Once a guest's emails have gone out, the last one about a promise gives no coming day on which the name won't be read, unless their account was disabled.
- A guest hears of a year added off its own date, like any other move.
- A paste is saved whole or not at all, in its order, after every earlier promise, exactly as if its lines were written in one by one.
- A correspondent is listed as due a letter exactly when, for any of their promises, the last letter marked as posted gives a day after today on which it won't be read, or lacks the next day after today on which it will be read, or gives it as kept though it's now released. Having had no letter counts as an empty one.

## Other rules that a user would notice
- A request is for one name, on 1 to 40 days in a row. The same name and date can't be asked for twice by one person, even by correcting their own request, and each may have 30 requests waiting. A guest master's correction of another account's request isn't checked for a repeat.
- Names are compared without their case, the spaces at their ends or Unicode's default ignorable characters, and any run of white space, line breaks included, counts as one space. Each name is kept as it was typed.
- A name to be read needs a letter or a decimal digit, in any script, that isn't one of those ignorable characters. That goes for asking and for anyone's correction, even one that leaves the name alone.
- A saved request whose name is blank or repeated by those rules still opens, can be accepted, and is read.
- The book is written for this year and the next two, and gains a year within a day of New Year.
- Twelve names are read in a day until the guest master says otherwise. A limit is from 1 to 1,000, holds from its date until the next limit, and replaces one that starts on the same date.
- A feast or a limit that would break into a remembrance that has begun is refused.
- A promise, a corrected date, a feast or a change of limit is refused if it leaves the book too full: if it would place a remembrance, or put one off, so that it wasn't over before its date came round again. So a long promise can keep a feast out.
- A release, a removed feast and a new year are never refused for want of room, so they can leave a remembrance waiting past its next anniversary, even until the limit is raised. The guest master's first screen warns of it until it has room or has begun. Nobody is emailed a warning.
- Between the monastery's New Year and the daily job, any change to the book adds the new year. So a change can then be refused because that year is too full, even if it moves nothing itself. This is a known limit.
- A guest can correct a request until it's answered. After that only a guest master can correct the words. Its date can be corrected only while it's promised.
- Taking back a request that's waiting or declined erases it. Releasing a promise ends it for good, but a remembrance that has begun is finished.
- A guest is emailed when their request is answered, its dates move, or its promise is released, whoever releases it. The email goes 15 minutes after the last such change, and replaces one that's waiting. It has the dates and a link, but not the name. Releases from before these emails were sent get none.
- A year that's added to the book off its own date is a move, whatever added it, and is in any count of moves for that change. One that's added on its own date, or that an earlier release added, sends nothing.
- The email about a release says that the name will no longer be read each year. If a remembrance has begun and isn't over when the email goes, it gives those dates and says that they'll be finished. It gives no other dates to come, and doesn't promise to write again.
- A move is given the first of these reasons that applies: its date was corrected too late, one of its own days is a feast, or one of its own days is full without it, whoever fills it. Otherwise it says "Its date had passed before its days came free".
- A remembrance is shown as provisional until its year has at least one feast. If its days run or move past New Year, so must each year that they reach.
- Demoting or disabling a guest master withdraws, for good, every unused invitation that they were the last to send, whatever its role, and every older one whose sender wasn't saved. Other people's stay. Someone who has only been invited doesn't count as a guest master yet.
- Disabling a guest's account stops their emails, but their promises are still kept.
- In The book and in a paste's preview, a row is found by any date as it shows it, and never by one that it doesn't show. A month with its day or its year is sought as one date, so `4 May` doesn't find 14 May. A run such as 4–6 May shows its first day and its last. A hidden column's dates aren't searched.
- "Today" is the monastery's, in the time zone that the guest master sets, which is UTC at first. Changing the zone never turns the date back.

Correcting a date:
- The promise keeps its number, its words, its number of days and whose it is, and takes its turn on the new date by that number.
- A year that has been read or has begun keeps its days, and is still shown against the date that it had then. It isn't read again on the new date. If the next year's new date falls within those days, both are read.
- A year that hasn't begun takes the new date. If that has passed, it's read on the first days with room from tomorrow, and its page says why.
- A promise that has never begun starts in the year in which it would have started had it been accepted with its new date, whatever dates it has had in between. So a year that was missed through a wrong date is made up. One from before dates could be corrected is taken to have been accepted on the day it was asked for. One that an earlier release corrected keeps its days until it's corrected again.
- It's refused if the same guest or correspondent has that name on the new date, waiting or promised, or if the date has been corrected since the form was opened, even if it was then put back. It's also refused if it leaves the book too full, where each of its own years to come counts as newly placed.
- Choosing the date that it has changes nothing. A guest is emailed only if their days change, and correspondents are due a letter by the usual rule.
- Like any change to the book, it adds the new year if the daily job hasn't yet. That can move any promise, just as the job would have.

Correspondents:
- A correspondent has a name of up to 100 characters, with a letter or digit, and may have a postal address of up to 300. When both match, compared as names are, it's the same correspondent, who keeps the spelling that was saved. A correction can't make one into another.
- A request that's written in is accepted at once, at the end of the book. Repeats are judged for each correspondent, in a guest master's correction too, and the limit of 30 doesn't apply. Nobody is emailed about it.
- Requests that a guest master entered as his own stay his.

The old book:
- A paste has 1 to 1,000 lines that aren't blank. A blank line, which may have spaces or tabs, is skipped but numbered.
- Tabs separate its columns: asked by, address, name to be read, date, days, intention, how to say it. The last three may be empty or missing, meaning 1, departed and nothing. An eighth column is a fault, even an empty one.
- Spaces around a column are ignored, and so is the case of months and intentions. A date is a day in digits and a month's whole name. Quotation marks are ordinary characters.
- A preview saves nothing. It gives each faulty line's number and its first fault. A line can repeat the book, or an earlier line that has no other fault. With no faults, it gives the first line that leaves the book too full, or else each line's first dates.
- Confirming checks again. If the book has changed since the preview and the lines still fit, they're saved, though their dates may differ.

Letters to post:
- A letter has the correspondent's name and address, today's date, and each of their promises in the book's order: the name, its own date as its page gives it, and every remembrance that isn't over, marked if provisional. A released promise is shown as released, without its own date, and with any days still to be finished. Notes are left out.
- Letters print singly or together, each starting a page, without the menus.
- The screen keeps the letters as they were first shown, and says when newer ones are waiting. Marking them all marks whichever are on the screen, printed or not. After a reload those are the latest, and a letter that's refused as changed is swapped for the new one, which a second click marks.
- A letter isn't marked as posted if a promise has been added or released since it was shown, or its dates have moved or gained a year. The guest master is told which, and the others are marked. It's still marked if a date has only passed, or is no longer provisional, or after a correction of the words, of the correspondent's name or address, or of a promise's own date that left its days alone.

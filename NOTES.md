# Notes

## Rules that always hold
Who may do what:
- A visitor sees nothing, and anyone may join as a guest.
- A guest asks for names, sees their dates, and can take back or release their own. Guests see only the names they asked for, and nobody can ask in another account's name.
- A monk also sees each day's reading list and the calendar, but not who asked, a note, or a request that hasn't been accepted.
- Only a current guest master answers a request, corrects a promise's date, enters feasts, sets the limit or the time zone, and gives roles. He may open any request.
- Only a current guest master sees or changes correspondents, their requests and their letters. A request that he writes in belongs to no account, not even his.
- An answer is final, and after it only a guest master can change the request's words.
- Nobody gains a role by an invitation from someone who has since been demoted or disabled. Any guest master can do that to another, and it withdraws for good just the unused invitations that the other was the last to send, whatever their roles, and any whose sender wasn't saved. Someone who has only been invited isn't a guest master yet.

The book:
- Every promise is placed exactly once for each year, even if it moves past New Year. Its days are never split, and never cut short.
- A promise starts on its next date after the day that it's accepted. Until it has begun, that goes for a corrected date too, whatever dates it has had in between, so a year that was missed through a wrong date is made up. Where the day of acceptance wasn't saved, it's the day of asking.
- 29 February is kept on the 28th in a common year.
- No name is read on a feast day, and no day has more names than its limit.
- Promises are placed in the order they were accepted, and that order never changes. So the first accepted also wins at New Year, when last year's remembrance spills onto the date of this year's.
- A promise whose date is corrected keeps its number, its words, its number of days and whose it is. The correction moves no promise that was accepted before it.
- A remembrance moves only when one of its days is barred or full, and then to the next days with room. A move is counted from its own date, and until it begins it comes back toward that date when room opens, to tomorrow at the earliest.
- Today's list is closed, and changes begin tomorrow. But a guest master's correction of the words shows at once, on past lists too.
- What has been read, or has begun, is never moved or removed, and stays on the monks' lists. A feast or a limit that would break into it is refused.
- A release ends, for good, every year that hasn't begun.
- A paste is saved whole or not at all, in its order, after every earlier promise, exactly as if its lines were written in one by one.

What people are told:
- The monks' list for any day, past or to come, has exactly the names whose guests are shown that day.
- Once a guest's emails have gone out, the last one about a promise gives no coming day on which the name won't be read, unless their account was disabled.
- A year that's added to the book off its own date is a move like any other, whatever added it. Its guest is emailed, and it's in that change's count of moves.
- A correspondent is listed as due a letter exactly when, for any of their promises, the last letter marked as posted gives a day after today on which it won't be read, or lacks the next day after today on which it will be read, or gives it as kept though it's now released. Having had no letter counts as an empty one.

## Other rules that a user would notice
Requests:
- A request is for one name, on 1 to 40 days in a row. A guest may have 30 waiting.
- A guest can correct a request's words until it's answered. Taking back one that's waiting or declined erases it.
- A guest or a correspondent can't be given a name on a date if they have that already, waiting or promised, whether by asking, writing in, pasting, or correcting a name or a date. The one exception is a guest master's correction of the name in another account's request.
- Names are compared without their case, the spaces at their ends or Unicode's default ignorable characters, and any run of white space, line breaks included, counts as one space. Other look-alikes, such as a Cyrillic "а" for a Latin "a", are left to the guest master. Each name is kept as it was typed.
- A name to be read needs a letter or a decimal digit, in any script, that isn't one of those ignorable characters. That goes for anyone's correction too, even one that leaves the name alone. A blank or repeated name that's saved already can still be accepted and read.

Room in the book:
- The book is written for this year and the next two. It gains a year from the daily job, within a day of New Year, or from any change to the book that comes first. That can move any promise.
- Twelve names are read in a day until the guest master says otherwise. A limit is from 1 to 1,000, holds from its date until the next limit, and replaces one that starts on the same date.
- A promise, a corrected date, a feast or a change of limit is refused if it leaves the book too full: if it would place a remembrance, or put one off, so that it wasn't over before its date came round again. So a long promise can keep a feast out.
- A known limit: between the monastery's New Year and the daily job, such a change can be refused because the year that it adds is too full, even if it moves nothing itself.
- A release, a removed feast and the daily job are never refused for want of room, so they can leave a remembrance waiting past its next anniversary, even until the limit is raised. The guest master's first screen warns of it until it has room or has begun. Nobody is emailed a warning.
- "Today" is the monastery's, in a time zone that's UTC at first. Changing the zone never turns the date back.

What's shown:
- A move is given the first of these reasons that applies: its date was corrected too late, one of its own days is a feast, or one of its own days is full without it, whoever fills it. Otherwise it says "Its date had passed before its days came free".
- A remembrance is provisional until its year has at least one feast. If its days run or move past New Year, so must each year that they reach.
- My names lists the soonest to be read first, then those that are waiting, and then the rest.
- In The book and in a paste's preview, a row is found by any date as it shows it, and never by one that it doesn't show. A month with its day or its year is sought as one date, so `4 May` doesn't find 14 May. A run such as 4–6 May shows its first day and its last. A hidden column's dates aren't searched.

Emails:
- A guest is emailed when their request is answered, its days move, or its promise is released, whoever releases it. The email goes 15 minutes after the last such change, and replaces one that's waiting. It has the dates and a link, but not the name.
- The email about a release says that the name will no longer be read each year. If a remembrance has begun and isn't over when it goes, it gives those dates and says that they'll be finished. It gives no other dates to come, and doesn't promise to write again.
- A disabled guest gets no emails, but their promises are still kept. Nobody is emailed about a correspondent's promise.

Correcting a date:
- Only a promise that's being kept can have its date corrected. Choosing the date that it has changes nothing.
- A year that has been read or has begun keeps its days, and is still shown against the date that it had then. It isn't read again on the new date. If the next year's new date falls within those days, both are read.
- A year that hasn't begun takes the new date, and counts as newly placed in judging whether the book is too full. If that date has passed, it's read on the first days with room from tomorrow.
- It's refused if the date has been corrected since the form was opened, even if it was then put back.

Correspondents:
- A correspondent has a name of up to 100 characters, with a letter or digit, and may have a postal address of up to 300. When both match, compared as names are, it's the same correspondent, who keeps the spelling that was saved. A correction can't make one into another.
- A request that's written in is accepted at once, at the end of the book, and a correspondent may have any number of them.

The old book:
- A paste has 1 to 1,000 lines that aren't blank. A blank line, which may have spaces or tabs, is skipped but numbered.
- Tabs separate its columns: asked by, address, name to be read, date, days, intention, how to say it. The last three may be empty or missing, meaning 1, departed and nothing. An eighth column is a fault, even an empty one.
- Spaces around a column are ignored, and so is the case of months and intentions. A date is a day in digits and a month's whole name. Quotation marks are ordinary characters.
- A preview saves nothing. It gives each faulty line's number and its first fault. It's a fault to repeat the book, or an earlier line that has no other fault. With no faults, it gives the first line that leaves the book too full, or else each line's first dates.
- Confirming checks again. If the book has changed since the preview and the lines still fit, they're saved, though their dates may differ.

Letters to post:
- A letter has the correspondent's name and address, today's date, and each of their promises in the book's order: the name, its own date as its page gives it, and every remembrance that isn't over, marked if provisional. A released promise is shown as released, without its own date, and with any days still to be finished. Notes are left out.
- Letters print singly or together, each starting a page, without the menus.
- The screen keeps the letters as they were first shown, and says when newer ones are waiting. Marking them all marks whichever are on the screen, printed or not. After a reload those are the latest, and a letter that's refused as changed is swapped for the new one, which a second click marks.
- A letter isn't marked as posted if a promise has been added or released since it was shown, or its dates have moved or gained a year. The guest master is told which, and the others are marked. It's still marked if a date has only passed, or is no longer provisional, or after a correction of the words, of the correspondent's name or address, or of a promise's own date that left its days alone.

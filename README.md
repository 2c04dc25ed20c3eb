# Fishery Notice Writer
A terminal editor for a fishery office's notices. Beside the draft, a calendar shows what's open
once the draft is laid over the notices still in force, and highlights what the caret's sentence
changes. Exporting writes the notice and a plain summary of what's open.

    stet build
    tmp/main office

`office` is a folder, which is made if it's missing. It holds your list, draft and notices in
office.json, saved as you type, and each export, as notice-001.txt, summary-001.txt and so on.

If the folder has such a file with a number that office.json lacks, the records are old or missing.
The program then names the highest, changes nothing and exits with 1. Restore the latest
office.json, or move those files away. Moving an export away doesn't take its notice out of force.

Quit before you copy in another office.json. While it differs from what the running program last
loaded or saved, it's left alone, nothing is exported, and you're told to quit and start again.
Quitting then prints your draft and exits with 1, and unsaved changes to your list are lost. A missing
office.json is written again at the next save. There's one limit: a copy that's made at the very moment
of a save, between its last look at the file and replacing it, can still be lost without a word.

Records from before weekly hours or renaming still open. Once this version has saved them, an earlier
one refuses them, unless they have no notices.

## A first notice
A new office has an example list of places and gear, and F2 lets you put in your own. With the
example list, type these, one sentence to a line:

    Zone 6 is open to gillnets from 6 am June 14, 2027 to 6 pm June 17, 2027, except Spring Creek Sanctuary.
    Klickitat River is open to dip nets daily from noon to 8 pm, until further notice.

Ctrl-X previews the export, and Ctrl-Y then puts the notice in force. Now begin a second one:

    The Dalles Pool is closed from noon June 15, 2027 to noon June 16, 2027.

The calendar marks with × just the hours that this really closes:

    Tue Jun 15        │Tu15│We16│Th17│Fr18│Sa19
    The Dalles Pool
     gillnets         │██××│××██│███·│····│····

## A weekly season
One sentence opens a whole season, which can begin and end midweek:

    Zone 6 is open to gillnets weekly from 6 am Monday to 6 pm Thursday, from June 16, 2027 through July 27, 2027, except Spring Creek Sanctuary.

The summary keeps the whole weeks as a pattern, and gives the part weeks at each end by date:

    Bonneville Pool
      Open to set gillnets and drift gillnets:
        from Wed Jun 16 to 6 pm Thu Jun 17 (notice 1, sentence 1)
        weekly from 6 am Monday to 6 pm Thursday, from 6 am Mon Jun 21 to 6 pm Thu Jul 22 (notice 1, sentence 1)
        from 6 am Mon Jul 26 through Tue Jul 27 (notice 1, sentence 1)

Weekdays work too, in a later notice or in an exception:

    The Dalles Pool is closed on Wednesdays, from July 1, 2027 until further notice.
    Klickitat River is open to dip nets daily from 6 am to 8 pm, until further notice, except Sundays.

## Several exceptions
Begin each exception with "except" or "and except", which a comma or semicolon may come before:

    Zone 6 is open to gillnets from June 14, 2027 through July 31, 2027, except Spring Creek Sanctuary; except Saturdays and Sundays.

After the first "except", any other semicolon is refused, and any other comma is allowed only:
- in an exception that's just a list of places, or of gear;
- within a date, a stretch or a list of weekdays;
- before the "from" or "until" dates that limit weekdays or repeating hours.

So "except Spring Creek Sanctuary, Saturdays, and Sundays" is refused. Write "except" again if you mean
two exceptions, or take out the mark if you mean one. "Except The Dalles Pool and John Day Pool on
Wednesdays" gives both the Wednesdays.

## Renaming a place or gear
To rename a single place or kind of gear, even while it's open, say so on its own line of the list,
and put the new name in your groups:

    Lake Umatilla, formerly John Day Pool

It's the same place, so there's nothing to close or issue. The calendar, the remarks and Tab use the
new name, and the old one is refused in groups and sentences. The summary's heading is "Lake Umatilla
(formerly John Day Pool)", so that a fisher can follow a citation to an older notice. A change of
capitals works in the same way, and a name can change again:

    Umatilla Pool, formerly Lake Umatilla, formerly John Day Pool

Keep a former name for as long as a notice that used it has something open. "Formerly" can't join names
that your notices have used for separate places or gear, even if one is closed. That includes a name
that you respelled without it, unless only its capitals changed. A group doesn't need it: just change
the group's name. Once notices have used both names, the old one is never free for another place, gear
or group.

## Dates and keys
A year that you type has to be from last year to five years after this one, by the office's clock.
In 2027 that's 2026 to 2032. For anything longer, write "until further notice".

F1 shows [every sentence pattern and key](src/help.txt). Tab finishes a name, and Ctrl-Q quits.
NOTES.md has the rules, and the choices that were made where the brief is silent.

## What's proved
These hold for every place, gear and minute. None of them says that the program never panics, and two
jobs that they rely on are only tested:
- Reading your words, apart from the four steps at the end. The proofs go by what a sentence was taken
  to mean, so check the calendar before you export.
- Matching the names on your list with those in earlier notices, as after a renaming. So it isn't
  proved that an opening is shown under the right name.

**What's open**
- The last sentence that covers a minute decides it, so a later notice leaves alone whatever it
  doesn't cover.
- The periods that the summary is written from are exactly the open ones. Each cites a sentence that
  opens it, and that no later sentence overrides. That each is then printed, in the right words and
  under the right heading, is only tested.
- Daily hours on some weekdays, and weekly stretches, cover just what they would if every week were
  typed out by date, however far ahead. Reading their words, finding a date's weekday and cutting
  them off at their dates are only tested.
- Daily hours that an earlier version saved are converted to just the same minutes.
- No two issued sentences have the same citation. When a notice is issued, the number that a
  sentence is cited by is printed beside that sentence's words, and beside no others.

**Contradictions**
- Every contradiction within a draft is found, with the two sentences that disagree, and there are
  no false ones. The sentences that a refusal names are at fault. The messages are only tested.

**The calendar**
- The hours that are found to be opened or closed by a sentence are exactly those that would differ
  without it, counting every issued notice.
- A cell is open, partly open or closed just as its minutes are, with the draft laid over every
  issued notice.
- A cell is highlighted if even one of its minutes is contradicted or changed. A contradiction comes
  first, then a change by the caret's sentence, then one by the whole draft. Picking out the caret's
  sentence, putting the cells in rows and drawing them are only tested.

**Exporting**
- An export is accepted just when the draft and the list are both ready. A refused one changes nothing.
  - The draft needs a sentence, no contradiction, and no line that wasn't understood.
  - The list can't have a mistake. Whatever is open or due to open has to be on it, with the name that
    its notice used as a present or former name. Finding the list's mistakes is only tested.
- An export adds just the draft to the notices, and its two files are made from the notices as they
  then stand. Whatever the draft opens is then open, whatever it closes is closed, and the rest is
  as it was.
- No key changes an exported notice's words, or the places, gear and hours that were recorded for it,
  and nor does saving.
- A key issues a notice only on the export page. What that page shows is only tested.
- An export is saved in the records before its two files are written, and their text is kept there
  until both have been. Only saving writes files. That a save follows each change, where the files
  go, what a crash leaves on the disk, and loading it again are only tested.
- A save replaces office.json only after finding it missing, or holding bytes that this run loaded or
  tried to save. No key issues a notice while it's known to hold others. That the run keeps track of
  those bytes from one save to the next, and looks at the file before each key, is only tested.

**Starting**
- An office isn't loaded or begun if the folder has a notice or summary file whose number the records
  lack. That it looks in the right folder, that no folder is refused needlessly, and which file a
  refusal names are only tested.

**Four steps of reading**
- Where a sentence's daily hours pass midnight, an excepted date with no times stands for the whole
  night that begins on it, and no part of another. A date with a clock time is that exact moment.
- An excepted weekday with no times also stands for just the night that begins on it. That these two
  steps are applied to each exception, with its own sentence's hours, is only tested.
- A sentence that's understood covers some minute that's still to come, after its exceptions.
- Every date that's read in such a sentence, or in its exceptions, is from last year to five years
  after this one. That each of those years is accepted, and what a refusal says, are only tested.

## What's checked at run time
Records are refused as damaged when they're loaded, if their sentences are out of order, share a
citation or cite a notice that isn't there. Other edits to office.json may go unnoticed, even one
that removes a closure.

Whenever a summary is made, its lines are compared with the open periods before they're put into
words. They have to have just the same minutes and citations, or the program panics and exports
nothing.

## What's only tested
- Reading English, including dates and the list of names, and that an exception is given its own
  sentence's nightly hours. Drawn sentences of every pattern, with up to three exceptions, are
  compared with a plain model of their words, which also says which must be refused. They use the
  example list, times four hours apart, and dates across a month, a leap day and New Year. Weekdays
  and weekly hours are also compared with the same weeks typed by date, up to five years ahead.
- Which commas and semicolons are refused. Each is tried between each two words of an exception, in
  every combination of a few forms of its names, repeating hours and dates.
- That a 24-hour time isn't taken for a year, that a year which is written once for two dates isn't
  misread, and that names made of the grammar's own words are read as names.
- Renaming. Drawn notices are issued under changing names and under the first ones, and the calendars,
  remarks and summaries have to differ only by the names. Drawn lists, which may join, split or swap
  names, must never open or close anything. Drawn lines are compared with a model of which names the
  notices have used for separate places. A renamed one's names are tried on every kind of line.
- That a line of the draft or the list ends where it's shown to.
- The summary's words. Drawn notices are exported, and each period is read back and followed to the
  printed sentence that it cites.
- That a line which repeats has only whole stretches and at least three, and that a pattern isn't
  listed week by week.
- The calendar's rows, and the remarks and warnings below it, which are compared with the same model.
  The rows are also compared after names on the list are respelled.
- The keys, which sentence the caret is in, and that the calendar goes to that sentence's change.
- That Ctrl-Z never suspends the program, after drawn keys and clicks.
- That a notice saved by an earlier version keeps its meaning, and its dates however far off.
- That a crash, a power cut or a full disk loses no notice, leaves none half issued, and leaves a
  folder that still opens. These are simulated for saving alone, and a sample of them for the whole
  program.
- That records which are copied in are kept, among drawn keys, exports, removals and full disks, and at
  each step of a save but its last few. The program's own failed save isn't taken for a copy.
- That what the manager is told of an export is true when a save fails.

test/many_notices.py issues 100 notices over 30 places and 8 kinds of gear. With all of them still
in force, a key takes about a tenth of a second. test/weekly_notices.py issues 52 with weekdays and
weekly hours, half of them until further notice, and a key then takes about a fifth of a second.

# Fishery Notice Writer
This is a terminal editor for a fishery office's notices, which open and close stretches of river to
certain gear for certain hours. You write a notice in a few familiar sentence patterns. Beside it, a
calendar shows what will be open once it's laid over the notices that are still in force. Exporting
writes the notice, and a plain summary of what's open in which each period cites its sentence.

## Writing and exporting a notice
Build the program, and start it with a folder for your office, which is made if it's missing:

    stet build
    tmp/main office

A new office has an example list of places and gear, and F2 lets you put in your own. With the
example list, type these two sentences, one to a line:

    Zone 6 is open to gillnets weekly from 6 am Monday to 6 pm Thursday, until further notice, except Spring Creek Sanctuary.
    Klickitat River is open to dip nets daily from noon to 8 pm, until further notice.

Press Ctrl-X to preview the export, and then Ctrl-Y to put the notice in force. The folder now has
notice-001.txt and summary-001.txt, ready to send out. Begin a second notice:

    The Dalles Pool is closed on Wednesdays, until further notice.

The calendar goes to the next Wednesday, or stays on today if that's one. It marks with × just the
hours that your sentence really closes. This row shows a whole Wednesday and the four days after it:

    The Dalles Pool
     gillnets         │××××│███·│····│····│····

If two sentences of one notice contradict each other, the editor shows where, and you have to settle
that before you can export. Tab finishes a name, F1 shows [every sentence pattern and key](src/help.txt),
and Ctrl-Q quits. NOTES.md has the finer rules.

## Dates and seasons
A sentence can give dates in place of "until further notice". The examples from here on are for the
2027 season, so use dates of your own that are still to come.

    Zone 6 is open to gillnets from 6 am June 14, 2027 to 6 pm June 17, 2027.
    The Dalles Pool is closed on Wednesdays, from July 1, 2027 until further notice.

One sentence can open a whole season, which may begin and end midweek:

    Zone 6 is open to gillnets weekly from 6 am Monday to 6 pm Thursday, from June 16, 2027 through July 27, 2027.

The summary keeps the whole weeks as a pattern, and gives the part weeks at each end by date:

    Bonneville Pool
      Open to set gillnets and drift gillnets:
        from Wed Jun 16 to 6 pm Thu Jun 17 (notice 1, sentence 1)
        weekly from 6 am Monday to 6 pm Thursday, from 6 am Mon Jun 21 to 6 pm Thu Jul 22 (notice 1, sentence 1)
        from 6 am Mon Jul 26 through Tue Jul 27 (notice 1, sentence 1)

## Exceptions
An exception can name places, gear or hours. Begin each one with "except" or "and except", which a
comma or semicolon may come before:

    Zone 6 is open to gillnets from June 14, 2027 through July 31, 2027, except Spring Creek Sanctuary; except Saturdays and Sundays.

After the first "except", any other semicolon is refused, and any other comma is allowed only:
- in an exception that's just a list of places, or of gear;
- within a date, a stretch or a list of weekdays;
- before the "from" or "until" dates that limit weekdays or repeating hours.

So "except Spring Creek Sanctuary, Saturdays, and Sundays" is refused. Write "except" again if you mean
two exceptions, or take out the mark if you mean one. "Except The Dalles Pool and John Day Pool on
Wednesdays" gives both the Wednesdays.

## Renaming a place or gear
To rename a single place or kind of gear, even while it's open, say so on its own line of the list,
and put the new name in your groups:

    Lake Umatilla, formerly John Day Pool

It's the same place, so there's nothing to close or issue. The calendar, the remarks and Tab use the
new name, and the old one is refused in groups and sentences. The summary's heading is "Lake Umatilla
(formerly John Day Pool)", so that a fisher can follow a citation to an older notice. A change of
capitals works in the same way, and a name can change again:

    Umatilla Pool, formerly Lake Umatilla, formerly John Day Pool

Keep a former name for as long as a notice that used it has something open. "Formerly" can't join names
that your notices have used for separate places or gear, even if one is closed. That includes a name
that you respelled without it, unless only its capitals changed. Once notices have used both names, the
old one is never free for another place, gear or group. To rename a group, just change its name.

## Your records, and recovering them
Your list, draft and notices are kept in the folder's office.json, which is saved as you type. If it
goes missing while the program runs, it's written again at the next save. The exported files are only
copies, so moving one away doesn't take its notice out of force.

If the folder has an exported file with a number that office.json lacks, the records are old or
missing. The program then names the highest such file, changes nothing and exits with 1. Restore the
latest office.json, or move those files away.

Quit before you copy in another office.json. While the file differs from what the running program last
loaded or saved, it's left alone, nothing is exported, and you're told to quit and start again.
Quitting then prints your draft and exits with 1.

## Limits
**Sentences**
- A year that you type has to be from last year to five years after this one, by the office's clock.
  In 2027 that's 2026 to 2032. For anything longer, write "until further notice".
- An exception's date with no year is in this year, even in another year's sentence.
- A name that ends in a period can't be followed by another period.
- A note's words are never checked. A line that begins with "Note:" is printed whatever it says.

**Names**
- The calendar cuts long names. F3 has them whole.
- After a change of capitals alone, "formerly" may need the latest spelling.

**Records**
- After any failed last save, unsaved changes to the list are lost and aren't printed.
- Once exports are moved away, older records open without a warning.
- Saves fail if office.json is a symbolic link.
- A copy of office.json that's put in at the very moment of a save, between the save's last look at the
  file and its replacing it, can be lost without a warning.
- An edit to office.json by hand may go unnoticed, even one that removes a closure.
- Records from earlier versions still open. But once this version has saved them, a version from before
  weekly hours or renaming refuses them, unless they have no notices.

**Speed**
- With 30 places, 8 kinds of gear and 100 notices in force, a key takes about a tenth of a second. With
  52 notices of weekdays and weekly hours, half of them until further notice, it takes about a fifth.
  The scripts in test/ measure both.

## What's proved
These statements hold for every place, gear and minute. They go by what each sentence was taken to
mean, and most of the reading of your words is only tested, so check the calendar before you export.
They don't say that the program never panics. The last section lists the work around them that's only
tested.

**What's open**
- The last sentence that covers a minute decides it, so a later notice leaves alone whatever it
  doesn't cover.
- The periods that the summary is written from are exactly the open ones. Each cites a sentence that
  opens it, and that no later sentence overrides.
- Daily hours on some weekdays, and weekly stretches, cover just what they would if every week were
  typed out by date, however far ahead.
- Daily hours that an earlier version saved are converted to just the same minutes.
- No two issued sentences have the same citation. When a notice is issued, the number that a
  sentence is cited by is printed beside that sentence's words, and beside no others.

**Contradictions**
- Every contradiction within a draft is found, with the two sentences that disagree, and there are
  no false ones. The sentences that a refusal names are at fault.

**The calendar**
- The hours that are found to be opened or closed by a sentence are exactly those that would differ
  without it, counting every issued notice.
- A cell is open, partly open or closed just as its minutes are, with the draft laid over every
  issued notice.
- A cell is highlighted if even one of its minutes is contradicted or changed. A contradiction comes
  first, then a change by the caret's sentence, then one by the whole draft.

**Exporting**
- An export is accepted just when the draft and the list are both ready. A refused one changes nothing.
  - The draft needs a sentence, no contradiction, and no line that wasn't understood.
  - No mistake can have been found in the list. Whatever is open or due to open has to be on it, with
    the name that its notice used as a present or former name.
- An export adds just the draft to the notices, and its two files are made from the notices as they
  then stand. Whatever the draft opens is then open, whatever it closes is closed, and the rest is
  as it was.
- No key changes an exported notice's words, or the places, gear and hours that were recorded for it,
  and nor does saving.
- A key issues a notice only on the export page, and never while office.json is known to have been
  replaced.

**Saving and starting**
- Only saving writes files. An export is saved in the records before its two files are written, and
  their text is kept there until both have been.
- A save replaces office.json only after finding it missing, or holding bytes that it was told this
  run had loaded or tried to save.
- An office isn't loaded or begun if the folder has a notice or summary file whose number the records
  lack.

**Four steps of reading**
- Given daily hours that pass midnight, an excepted date with no times stands for the whole night that
  begins on it, and no part of another. A date with a clock time is that exact moment.
- Given such hours, an excepted weekday with no times also stands for just the night that begins on it.
- A sentence that's understood covers some minute that's still to come, after its exceptions.
- Every date that's read in such a sentence, or in its exceptions, is from last year to five years
  after this one.

## What's checked at run time
Records are refused as damaged when they're loaded, if their sentences are out of order, share a
citation or cite a notice that isn't there.

Whenever a summary is made, its lines are compared with the open periods before they're put into
words. They have to have just the same minutes and citations, or the program panics and exports
nothing.

## What's only tested
**Reading your words**
- Reading English is tested against a plain model, which also says which sentences must be refused.
  The sentences are drawn in every pattern, with up to three exceptions. They use the example list,
  times four hours apart, and dates across a month, a leap day and New Year.
- The same tests check that the two steps for nights are applied to each exception, with its own
  sentence's hours.
- Weekdays and weekly hours are compared with the same weeks typed by date, up to five years ahead.
  That covers reading their words, finding a date's weekday and cutting them off at their dates.
- A comma and a semicolon are each tried between each two words of an exception, in every combination
  of a few forms of its names, repeating hours and dates.
- Tests check that each allowed year is accepted, that a 24-hour time isn't taken for a year, and that
  a year which is written once for two dates isn't misread.
- They also check what each refusal says, that names made of the grammar's own words are read as names,
  and that a line of the draft or the list ends where it's shown to.

**The list and renaming**
- Reading the list, finding its mistakes and matching its names with those in earlier notices are only
  tested. So it isn't proved that an opening is shown under the right name.
- Drawn notices are issued under changing names and under the first ones, and the calendars, remarks
  and summaries have to differ only by the names.
- Drawn lists, which may join, split or swap names, must never open or close anything. Drawn lines are
  compared with a model of which names the notices have used for separate places, and a renamed
  place's names are tried on every kind of line.

**The summary and the screen**
- Drawn notices are exported, and each period of the summary is read back, under its heading, and
  followed to the printed sentence that it cites.
- Tests check that a line which repeats has only whole stretches and at least three, and that a pattern
  isn't listed week by week.
- The calendar's rows, and the remarks and warnings below it, are compared with the model of the
  words. The rows are also compared after names on the list are respelled.
- Tests of the screen cover the keys, the drawing of the cells, the messages about contradictions and
  what the export page shows. They check which sentence the caret is in, that the calendar goes to that
  sentence's change, and that Ctrl-Z never suspends the program.

**Saving and starting**
- Tests check that a save follows each change, that the files go in the right folder, and that the
  office loads again as it was.
- Crashes, power cuts and full disks are simulated for saving alone, and a sample of them for the whole
  program. None may lose a notice, leave one half issued, leave a folder that doesn't open, or make
  what you're told of an export untrue.
- Records are copied in among drawn keys, exports, removals and full disks, and at each step of a save
  but its last few, and they have to be kept. This checks that the program keeps track of its own
  bytes from one save to the next, even a failed one, and looks at the file before each key.
- Tests check that a start looks in the right folder, refuses none needlessly and names the right file.
- Six offices that earlier versions saved are kept in test/old_offices. Each has to open, and its
  notices have to keep their meaning and their dates.

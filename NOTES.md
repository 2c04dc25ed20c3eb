# Notes

## Rules that must always hold
**What's open**

1. A later notice overrides an earlier one only for the places, gear and hours it covers.
2. The summary's lines say exactly what's open, and each cites a sentence that opens it. What no
   sentence opens is closed.
3. What's highlighted for the caret's sentence is exactly what would be different without it.

**Notices**

4. A notice that contradicts itself, or has a sentence that wasn't understood, is never exported.
5. An exported notice's meaning and dates never change, even if a later version of the program would
   read its words another way, or refuse them. No change to the list opens or closes anything.
6. No new notice has a date outside the allowed years.
7. A sentence with weekdays or weekly hours opens or closes exactly what it would if every week were
   typed out by date, however far ahead.
8. Excepting a date or a weekday from nightly hours takes out just the night that begins on it, all
   of it.

**Names**

9. A sentence that uses a new name does just what it would have done under the old one.
10. Names that notices have used for separate places or gear never share a line, whatever the notices'
    order, and even if one is closed. But places that an earlier version joined in an exported notice
    stay one, and their line isn't a mistake, since parting them would break rule 5.
11. Once notices have used both of its names, the old name of a place or gear is never free for another
    place, gear or group, whatever its capitals, and with or without "the".

**Records**

12. No crash, power cut or full disk loses an exported notice, leaves one half issued, or leaves a
    folder that the program then refuses.
13. The program never starts on records that lack a notice whose exported file is in the folder.
14. The program never saves over records that it hasn't read.

## Other rules
### Sentences
- An opening has to name its gear. A closure that names none is of all the gear on the list.
- A sentence may begin in the past, so that notices already in force can be entered. One whose hours
  are all over is refused.
- An opening with a narrower closure in the same notice is a contradiction. Neither the later nor
  the narrower sentence wins, and the manager settles it, usually with "except".
- A note opens and closes nothing, so a draft needs at least one other sentence.
- Any line break that's pasted ends a line, including a word processor's soft one.
- A sentence may end in "a.m.." or "p.m..", which is read as if it had one period.
- Where a name on the list could also be read as weekdays or as "weekly", it's the name. Writing "on"
  before the weekdays settles it the other way.

### Times and dates
- Times are what the office's clock reads, to the minute. There's no adjustment for daylight saving.
- A period includes its start and not its end, so "to 6 pm" and "from 6 pm" don't overlap.
- "Through June 17" includes the 17th. "To June 17" is refused unless it has a time.
- "Midnight June 17" is the end of the 17th, and can only end a period. "12 am" is a date's start.
  Where "midnight" has no date of its own, as in "from midnight to 6 am on June 17" or in daily
  hours, it can also begin a period, and is then the day's start.
- "From now", or "until further notice" with no start, begins when the notice is exported.
- A date with no year is in this year. It needs one if it's over 31 days ago or over 334 days ahead.
  Both ends of a stretch of a year or more need theirs too. A weekday is optional, and has to match.
- Four digits after a date are refused if they could be a 24-hour time, as in "June 14 0600". They're
  still a year if they're within one of this year, or follow a comma and are in this century.
- A year that's too far off is reported before its line's other mistakes, except for such a time. The
  limit is on the dates as they're typed, so a night may run past the last allowed New Year's Eve.

### Hours that repeat
- Daily, weekday and weekly hours say nothing of the rest of the day or week. So daily hours don't
  close the nights of an earlier opening.
- Daily hours that pass midnight belong to the date and weekday on which they begin.
- Weekdays and weekly hours need dates after them, except in an exception, and have to fall within
  those dates.
- A weekday is plural, or is an end of a range with "through", which may cross the weekend. A list
  may have both. A lone "Sunday" is refused, and so is "Monday through Monday".
- Weekdays with no times run from midnight to midnight. With times they're daily hours on just those
  days, and need "daily" or "nightly" only if they pass midnight.
- A weekly stretch runs until its end next comes round, and is cut off at its dates. "Midnight
  Thursday" is the end of Thursday, and can't begin one. Its start and end can't be the same moment.

### Exceptions
- An exception closes nothing. What's excepted stays as the other sentences and earlier notices have it.
- An exception that's wholly outside its sentence is refused, and so are exceptions that leave
  nothing of it that's still to come.
- Rule 8 is for a weekday or date with no clock time, after "on", "from" or "through", where the
  sentence's daily hours pass midnight. In any other sentence it runs from midnight to midnight, even
  in "from 8 pm June 14 to 4 am June 15" or a weekly stretch.
- A date with a clock time is that exact moment, and each end of a stretch is read by itself. An
  exception with daily or weekly times of its own goes by those, and so do its dates.
- A comma just after "except", or at the end of a line that has an exception, is refused. So is one
  just after an exception's "daily", "nightly", "each day" or "weekly".
- The editor warns if something that an opening excepts is open anyway, or if something that a closure
  excepts is closed anyway and the draft doesn't close it. Neither warning is given for hours that are
  over, and neither stops an export.
- Both warnings cover all that an exception names, even outside its sentence. The places, gear or dates
  that it doesn't name are its sentence's, and so are its hours if it names no time at all. Those dates
  count in full, even if the sentence has only some weekdays or hours of them.

### The summary and the remarks
- The summary begins at the time of export. Where two openings overlap, it cites the later one.
- The summary and the remarks keep a pattern as a pattern, in words that could be typed. A line that
  repeats has only whole stretches, and at least three. A part of a stretch, or just one or two whole
  ones, is given as plain dated lines. Whole days that follow one another are one stretch.
- A line repeats only where some sentence's hours do, and never because dates happen to fit a pattern.

### The list
- Single places on the list are taken not to overlap. A group, "all places" and "all gear" mean what
  was in them when the notice was exported.
- Nothing is exported while the list has a mistake, or lacks a name that a notice used for something
  that's open or due to open. So until that's closed, the name can't be split or removed, and has to
  stay on its line as the present name or a former one.
- A notice uses a name even if it only excepts it. One that names a group uses its members' names of
  that day.
- The calendar shows a name that has left the list on any days when it's open.

### Renaming
- "Formerly" has to follow a comma. Anywhere else it's an ordinary word of a name.
- A former name is matched whatever its capitals, with or without "the", apart from one limit in
  README.md. It needn't be one that a notice has used. It can't also be a name on another line, whether
  present or former.
- Once a notice has used a new name, the records know it for the same place or gear, whatever becomes
  of "formerly". The names that notices have given it can't then be put on two lines (rule 5).
- The latest name of a renamed place or gear stays its own, whatever its capitals, with or without
  "the". Once it has left the list, that name alone is free for a group or the other section.
- A name whose capitals alone were changed without "formerly" can be joined to its earlier spelling,
  if every notice for that one came first and it's closed. The calendar still shows the earlier one's
  past days on a row of their own. Adding or dropping "the" is more than a change of capitals.
- If an earlier version let another place or gear take an old name, its line is now a mistake. It can
  be renamed with "formerly", and keeps what its notices opened.

### Exporting and saving
- An export puts a notice in force for good. A mistake is mended by a later notice.
- An export is safe once the screen says "Exported" or that the notice is in force. If its records
  can't be saved, she's warned that it may not be in force, though the calendar already counts it.
- An export never replaces a different file of the same name. The notice is in force, and its files
  are written once the other has been moved.
- If the last save fails, the draft and any unwritten export are printed, and the exit code is 1.
- office.json is compared byte for byte, at every key and save, and every 15 seconds. Saving and
  exporting go on if it's put back as it was, or removed. While it can't be read, saves fail.
- The folder is compared with the records only at the start, and only by its files' names. One counts
  if it's written just as an export's is, so notice-2.txt, notice-0002.txt and notice-000.txt don't.
  A folder that can't be listed is refused.
- The records have no checksum, so that they can be mended by hand.
- Only one copy of the program can use a folder at a time.

### Keys
- Ctrl-Z is undo in the draft and the list, and does nothing elsewhere. It never suspends the program.

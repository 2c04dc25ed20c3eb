# Reviews

## January 9, 2027, after renaming was added
All of this was seen in the built program, on January 9, 2027, starting from the example list.

### Bugs
1. **A list of exceptions that has a place and then weekdays opens the excepted place.**

       Zone 6 is open to gillnets from June 14 through July 31, except Spring Creek Sanctuary, Saturdays, and Sundays.

   - Right: the sanctuary and the weekends stay closed, or else the line is refused. A fisher reads
     three exceptions, and the help says to end a sentence "with as many as you need". The shorter
     "except Spring Creek Sanctuary and Sundays" is refused.
   - Seen: it's read as "except Spring Creek Sanctuary on Saturdays and Sundays", and is exported with
     no warning. The summary opens the sanctuary to gillnets "on Mondays through Fridays", and the
     three pools on every day. The remarks do list these openings, as ordinary ones. Semicolons in
     place of the commas make no difference.
2. **A changed capital lets one place's names go on two lines.** Export "John Day Pool is open to dip
   nets until further notice." Rename it with "Lake Umatilla, formerly John Day Pool", in Zone 6 too,
   and export the same sentence for Lake Umatilla. Then replace its line with two, "Lake Umatilla" and
   "John Day pool".
   - Right: a mistake in the list, as it is with "John Day Pool". NOTES.md says that the names which
     notices have given a place can't be put on two lines, and sentences ignore capitals.
   - Seen: the list has nothing to mend. "John Day Pool is closed until further notice." is exported,
     and closes nothing. Notices 1 and 3 now mean different places by the very same words.
3. **A former name isn't always matched whatever its capitals.** Export "Zone 6 is closed to dip nets
   on June 3." Change that gear's line to "Dip Nets", and export "Zone 6 is open to dip nets until
   further notice." Then write "scoop nets, formerly dip nets", and scoop nets in platform gear.
   - Right: nothing to mend, since NOTES.md says that a former name is matched whatever its capitals.
     "Formerly DIP NETS" and "formerly Dip Nets" are both accepted here.
   - Seen: nothing can be exported. She's told to put "Dip Nets" back, and that "formerly" can't join
     what her notices have kept apart. Nothing is opened or closed wrongly.

### For the owner to decide
Each follows from a rule in NOTES.md or README.md, but could hurt someone.
- **Should it notice that office.json was replaced while it's running?** I copied in a newer folder,
  whose notice 2 closed Zone 6, and typed one letter. The old records were saved over the new, with no
  warning. The next start was refused, and only another copy of office.json had notice 2.
- **Should "formerly" join two places that were on the list together?** Notice 1 closes Klickitat River
  until further notice, and notice 2 opens John Day Pool. With John Day Pool's line gone, "Klickitat
  River, formerly John Day Pool" is accepted, and the summary has Klickitat River open.
- **Should an exception with no year be refused in another year's sentence?** In "Zone 6 is closed from
  June 1, 2028 through August 31, 2028, except John Day Pool from July 1 until further notice", July 1
  is in 2027. So John Day Pool is left out in June 2028 too, though a reader would take it as closed.
- **Should a note that reads as a sentence get a warning?** "Note: Zone 6 is closed on June 15." is
  printed in the notice, while the summary beside it has Zone 6 open that day. The message for a line
  that isn't understood offers "Note:" as a way out.
- **Should the exports be kept in the folder?** Once they've been moved away, an old office.json opens
  with no warning. A later closure was then lost, and its number was issued a second time.

### Tried, with nothing found
- 4,500 exports in 450 offices, with drawn daily, nightly and weekly hours, up to three exceptions and
  quarter-hour times. Each summary was read back and compared with a separate model for 400 days.
- Renaming open places and gear, restarting, the old name in sentences, dropping "formerly", and
  taking the name of another place that notices have kept apart.
- About 50 sentences at the edges of dates, years, times and exceptions, and three settings of TZ.
- About 20,000 drawn keys, clicks, pastes and sizes down to 1 by 1, with accents, wide letters and
  control characters. There was no panic, and each folder opened again.
- Closing the terminal, SIGTERM and Ctrl-C just after typing or exporting, records cut short or
  reached through a link, a second copy through a link, and moving the folder while it's in use.
- Speed, with 30 places and 8 kinds of gear. A key takes 0.3 s with 200 notices in force, and 2 s in a
  draft of 30 sentences of which half contradict the other half everywhere.

## January 9, 2027, a second look
The code is the same as above, so those bugs still stand. All of this was seen in the built program,
on January 9, 2027, starting from the example list.

### Bugs
1. **One exception's hours are given to the exception before it, across a semicolon.** This is like
   the first bug above, but it needs no list of weekdays.

       Zone 6 is open to gillnets from June 14 through July 31, except Spring Creek Sanctuary; John Day Pool on Wednesdays.

   - Right: the sanctuary stays closed all season, or else the line is refused. A fisher reads two
     exceptions, and each is in a form that the help gives.
   - Seen: it's exported with no warning, and the summary opens the sanctuary to gillnets "on Thursdays
     through Tuesdays". The remarks list that as an ordinary opening.
   - Also: "except in Spring Creek Sanctuary, and John Day Pool on Wednesdays" has the same remarks.
     "Except on Sundays; from July 1 through July 5" takes out July 4 alone. "Except Spring Creek
     Sanctuary; nightly from 10 pm to 4 am" opens the sanctuary by day, and the pools all night.
2. **"Excepted, but open anyway" is missing for the part of an exception that's outside its sentence.**
   Export "Klickitat River is open to gillnets until further notice." Then write:

       Zone 6 is open to gillnets on June 14, except Spring Creek Sanctuary and Klickitat River.

   - Right: a warning, or a refusal. NOTES.md says that the editor warns "whenever something that an
     opening excepts is open anyway".
   - Seen: no warning below the draft or in the preview. The notice that goes out excepts Klickitat
     River, and the summary beside it has that river open to gillnets on June 14.
   - Also: there's none for "except all gear in Spring Creek Sanctuary" while dip nets are open there.
     Nor is there for "from June 14 through June 17, except John Day Pool from June 16 through June 20"
     while that pool is open from the 18th. "Zone 6 is closed to gillnets on June 19, except John Day
     Pool and Klickitat River" doesn't warn that the river is closed anyway.
3. **A group can take a renamed place's old name, and mean other water by it.** Export "John Day Pool is
   open to dip nets until further notice." Rename it with "Lake Umatilla, formerly John Day Pool", in
   Zone 6 too, and export the same sentence for Lake Umatilla. Then cut its line to "Lake Umatilla", and
   add "John Day Pool = Klickitat River" below Klickitat River.
   - Right: a mistake in the list, as it is for a plain line "John Day Pool". NOTES.md says that the
     names which notices have given a place can't be put on two lines, and that its old name is never
     free for a different place.
   - Seen: nothing to mend. "John Day Pool is closed until further notice." is exported, and the water
     that notice 1 opened by that name stays open.
4. **"Formerly" joins two places that were kept apart, once a notice has used the third name.** Export
   "The Dalles Pool and John Day Pool are closed until further notice." Replace both with "Upper Pools",
   in Zone 6 too, and export "Upper Pools is open to dip nets until further notice." Then write "Upper
   Pools, formerly The Dalles Pool, formerly John Day Pool".
   - Right: a mistake in the list, as the same line is before the second export. Notice 1 spoke of both,
     and README.md and NOTES.md say that "formerly" can't join such places.
   - Seen: nothing to mend, and the next summary is headed with all three names. Nothing is opened or
     closed wrongly.

### For the owner to decide
- **Should the list be printed when the last save fails?** I added a place while saves were failing,
  and quit. It said "Your work is printed above", but the change to the list was neither printed nor
  saved. NOTES.md promises only the draft and the exports, and the screen had warned of the failure.
- **Should the calendar have room for long names?** They're cut to 23 columns even in a window of 220,
  and to 18 in one of 80. With "drift gillnets with mesh of 8 inches" and "... of 9 inches" on the list,
  the one open row says "drift gillnets with m…". "Little White Salmon River above the hatchery" and
  "... below the hatchery" look alike too. F3 has the whole names.
- **Should "Already closed" say when it's the draft's own doing?** With dip nets open, type "Zone 6 is
  closed to dip nets on June 15." twice. F4 says "Already closed" of both, and never "Closes", though
  the notice closes open water. That follows from rule 4, and the calendar does mark the draft's change.

### Tried, with nothing found
- 480 drawn drafts over 120 offices, with daily, nightly and weekly hours, exceptions and
  contradictions. Every remark in F4 was read back and compared with a separate model for 260 days, and
  so was each symbol in the calendar's week. Times were whole hours, and colors weren't compared.
- 90 of those offices had their notices issued by three earlier builds, from before weekly hours or
  renaming. All opened, and their notices had the same effect.
- About 30 more odd sentences, with huge day numbers, a word processor's spaces, and a night that's
  under way. Scrolling through a notice, or one sentence's remarks, that's taller than the window.
- Starting with no terminal, on a file or an empty path, and beside a file whose name isn't UTF-8.
- Speed, with 30 places and 8 kinds of gear. With 1,000 notices that are over (11 MB of records, made
  by copying one) and a renaming, starting and each key take about 0.1 s. A season typed day by day, in
  120 sentences, takes 2 s to preview. A key then takes 0.4 s in a closure of all of it.

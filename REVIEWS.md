# Reviews

## January 9, 2027, after renaming was added
All of this was seen in the built program, on January 9, 2027, starting from the example list.

### Bugs
1. **A list of exceptions that has a place and then weekdays opens the excepted place.**

       Zone 6 is open to gillnets from June 14 through July 31, except Spring Creek Sanctuary, Saturdays, and Sundays.

   - Right: the sanctuary and the weekends stay closed, or else the line is refused. A fisher reads
     three exceptions, and the help says to end a sentence "with as many as you need". The shorter
     "except Spring Creek Sanctuary and Sundays" is refused.
   - Seen: it's read as "except Spring Creek Sanctuary on Saturdays and Sundays", and is exported with
     no warning. The summary opens the sanctuary to gillnets "on Mondays through Fridays", and the
     three pools on every day. The remarks do list these openings, as ordinary ones. Semicolons in
     place of the commas make no difference.
2. **A changed capital lets one place's names go on two lines.** Export "John Day Pool is open to dip
   nets until further notice." Rename it with "Lake Umatilla, formerly John Day Pool", in Zone 6 too,
   and export the same sentence for Lake Umatilla. Then replace its line with two, "Lake Umatilla" and
   "John Day pool".
   - Right: a mistake in the list, as it is with "John Day Pool". NOTES.md says that the names which
     notices have given a place can't be put on two lines, and sentences ignore capitals.
   - Seen: the list has nothing to mend. "John Day Pool is closed until further notice." is exported,
     and closes nothing. Notices 1 and 3 now mean different places by the very same words.
3. **A former name isn't always matched whatever its capitals.** Export "Zone 6 is closed to dip nets
   on June 3." Change that gear's line to "Dip Nets", and export "Zone 6 is open to dip nets until
   further notice." Then write "scoop nets, formerly dip nets", and scoop nets in platform gear.
   - Right: nothing to mend, since NOTES.md says that a former name is matched whatever its capitals.
     "Formerly DIP NETS" and "formerly Dip Nets" are both accepted here.
   - Seen: nothing can be exported. She's told to put "Dip Nets" back, and that "formerly" can't join
     what her notices have kept apart. Nothing is opened or closed wrongly.

### For the owner to decide
Each follows from a rule in NOTES.md or README.md, but could hurt someone.
- **Should it notice that office.json was replaced while it's running?** I copied in a newer folder,
  whose notice 2 closed Zone 6, and typed one letter. The old records were saved over the new, with no
  warning. The next start was refused, and only another copy of office.json had notice 2.
- **Should "formerly" join two places that were on the list together?** Notice 1 closes Klickitat River
  until further notice, and notice 2 opens John Day Pool. With John Day Pool's line gone, "Klickitat
  River, formerly John Day Pool" is accepted, and the summary has Klickitat River open.
- **Should an exception with no year be refused in another year's sentence?** In "Zone 6 is closed from
  June 1, 2028 through August 31, 2028, except John Day Pool from July 1 until further notice", July 1
  is in 2027. So John Day Pool is left out in June 2028 too, though a reader would take it as closed.
- **Should a note that reads as a sentence get a warning?** "Note: Zone 6 is closed on June 15." is
  printed in the notice, while the summary beside it has Zone 6 open that day. The message for a line
  that isn't understood offers "Note:" as a way out.
- **Should the exports be kept in the folder?** Once they've been moved away, an old office.json opens
  with no warning. A later closure was then lost, and its number was issued a second time.

### Tried, with nothing found
- 4,500 exports in 450 offices, with drawn daily, nightly and weekly hours, up to three exceptions and
  quarter-hour times. Each summary was read back and compared with a separate model for 400 days.
- Renaming open places and gear, restarting, the old name in sentences, dropping "formerly", and
  taking the name of another place that notices have kept apart.
- About 50 sentences at the edges of dates, years, times and exceptions, and three settings of TZ.
- About 20,000 drawn keys, clicks, pastes and sizes down to 1 by 1, with accents, wide letters and
  control characters. There was no panic, and each folder opened again.
- Closing the terminal, SIGTERM and Ctrl-C just after typing or exporting, records cut short or
  reached through a link, a second copy through a link, and moving the folder while it's in use.
- Speed, with 30 places and 8 kinds of gear. A key takes 0.3 s with 200 notices in force, and 2 s in a
  draft of 30 sentences of which half contradict the other half everywhere.

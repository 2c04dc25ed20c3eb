SENTENCES  Write one to a line, with names from your list (F2).

  Zone 6 is open to gillnets on June 14.
  The Dalles Pool and John Day Pool are closed to dip nets on June 14.
  Klickitat River is closed on June 14.
  Dip nets are allowed in Zone 6 on June 14.
  All gear is prohibited in all places on June 14.
  Note: This is printed with the notice, and opens and closes nothing.

HOURS  Any of these can stand for "on June 14". Add the year if it isn't this one.
A year has to be from last year to five years after this one, in exceptions too.

  from 6 am Monday, June 14 to 6:30 pm Thursday, June 17
  from 6 am to noon on June 14
  from June 14 through June 17
  from 6 am June 14 until further notice
  from now to midnight June 17
  until further notice
  daily from 6 am to 6 pm, from June 14 through June 17
  nightly from 8 pm to 4 am, from June 14 until further notice

WEEKDAYS AND WEEKLY HOURS  These need dates after them, in any form above. They say nothing of the rest of the week.

  on Mondays, Wednesdays and Fridays, from June 14 through July 31
  Friday through Sunday, until further notice
  from 6 am to 8 pm on Mondays through Saturdays, until further notice
  nightly from 8 pm to 4 am on Fridays, from June 14 through July 30
  weekly from 6 am Monday to 6 pm Thursday, from June 16 through July 27

Weekdays with no times run from midnight to midnight. Times that pass midnight need "nightly" or "daily", and a night belongs to the weekday on which it begins. A weekly stretch is cut off at its dates, so a season can begin or end midweek. "Midnight Thursday" is the end of Thursday.

EXCEPTIONS  End a sentence with as many as you need. They neither open nor close: what's excepted stays as it was.

  except Spring Creek Sanctuary
  except drift gillnets
  except on June 15
  except nightly from 10 pm to 4 am
  except Sundays
  except weekly from 6 pm Friday to 6 am Monday
  except John Day Pool on Wednesdays, from July 1 through July 31
  except set gillnets in John Day Pool from noon to 6 pm on June 16

If a sentence's daily hours pass midnight, an excepted date is the whole night that begins on it. So with "nightly from 8 pm to 4 am", "except on June 15" takes out 8 pm June 15 to 4 am June 16. Dates after "from" and "through" work the same way, and so do weekdays. In any other sentence, including a weekly stretch, an excepted date or weekday runs from midnight to midnight. A date with a time is that exact moment, and an exception with daily or weekly times of its own goes by those.

Begin each exception with "except" or "and except", which a comma or semicolon may come before. After the first "except", any other semicolon is refused. Any other comma is allowed only in an exception that's just a list of places or of gear; within a date, a stretch or a list of weekdays; or before the "from" or "until" dates that limit weekdays or repeating hours. "Except The Dalles Pool and John Day Pool on Wednesdays" gives both the Wednesdays.

THE CALENDAR  It shows your draft laid over the notices in force. Gear that has no row under a place is closed there on all of those days.

  █ ▒ ·   Open, open for part of the time, closed
  + ×     The caret's sentence opens or closes some of this time
  █ -     The rest of the draft opens it (green) or closes it (red)
  !       Two sentences of the draft contradict each other

RENAMING  To rename a single place or kind of gear, even while it's open, say so on its own line of the list (F2).

  Lake Umatilla, formerly John Day Pool
  Umatilla Pool, formerly Lake Umatilla, formerly John Day Pool

It's the same place, so there's nothing to close or issue. Use the new name in your groups and sentences, since the old one is refused there. The summary gives both, so that a fisher can follow a citation to an older notice. Keep a former name for as long as a notice that used it has something open. "Formerly" can't join names that your notices have used for separate places or gear. Once notices have used both names, the old one is never free for another place, gear or group. A group needs no "formerly": just change its name.

KEYS  Everything is saved as you type.

  Tab              Finish a name from your list
  Ctrl-Z, Ctrl-R   Undo, redo
  F2               Edit your list of places and gear
  F3               What will be open, with the draft
  F4               What every sentence of the draft changes
  F5               The notices that you have issued
  F6, F7, F8       Calendar: earlier, later, days or hours
  PgUp, PgDn       Scroll the calendar, or this page
  Ctrl-X           Export, which puts the notice in force
  Esc              Back to the draft
  Ctrl-Q           Quit

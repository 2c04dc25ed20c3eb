# Fishery Notice Writer
A terminal editor for a fishery office's notices. Beside the draft, a calendar shows what's open
once the draft is laid over the notices still in force, and highlights what the caret's sentence
changes. Exporting writes the notice and a plain summary of what's open.

    stet build
    tmp/main office

`office` is a folder, which is made if it's missing. It holds your list, draft and notices in
office.json, saved as you type, and each export, as notice-001.txt, summary-001.txt and so on.

## A first notice
A new office has an example list of places and gear, and F2 lets you put in your own. With the
example list, type these, one sentence to a line:

    Zone 6 is open to gillnets from 6 am June 14, 2027 to 6 pm June 17, 2027, except Spring Creek Sanctuary.
    Klickitat River is open to dip nets daily from noon to 8 pm, until further notice.

Ctrl-X previews the export, and Ctrl-Y then puts the notice in force. Now begin a second one:

    The Dalles Pool is closed from noon June 15, 2027 to noon June 16, 2027.

The calendar marks with × just the hours that this really closes:

    Tue Jun 15        │Tu15│We16│Th17│Fr18│Sa19
    The Dalles Pool
     gillnets         │██××│××██│███·│····│····

F1 shows [every sentence pattern and key](src/help.txt). Tab finishes a name, and Ctrl-Q quits.
NOTES.md has the rules, and the choices that were made where the brief is silent.

## What's proved
These are about sentences once they've been read, and hold for every place, gear and minute:

- The last sentence that covers a minute decides it, so a later notice leaves alone whatever it
  doesn't cover.
- The periods that the summary is written from are exactly the open ones. Each cites a sentence that
  opens it, and that no later sentence overrides.
- The hours that are found to be opened or closed by a sentence are exactly those that would differ
  without it.
- Every contradiction within a draft is found, and there are no false ones. A draft that has one, or
  has a sentence that wasn't understood, is never issued, and a refused export changes nothing.
- Issuing a notice leaves the earlier ones as they were.
- An export's files are written only after the office's records have been saved.

One step of reading is proved too. When dates with no times or daily hours of their own are excepted
from hours that pass midnight, the stretch that's worked out has all of each night that begins on
those dates, and nothing of any other night. An end that has a clock time is that exact moment.

## What's only tested
- Reading English, including dates and the list of names, and that an exception is given its own
  sentence's nightly hours. Drawn sentences with an exception are compared with a plain model.
- Putting the periods into words. The summary's text is read back and compared with a plain model.
- The calendar's cells, the remarks below it, and the choice of sentences that both are given.
- The keys, saving, and finishing an export after a crash or a full disk.
- That a name can't be dropped from the list while it's open.

test/many_notices.py issues 100 notices over 30 places and 8 kinds of gear. With all of them still
in force, a key takes about a fifth of a second.

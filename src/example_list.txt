# This list is an example. Put in your own places and gear, one to a line.
# Places mustn't overlap, so give a sanctuary or a river mouth its own line.
# A line with = names a group of things that are listed above it.
# To rename a place or gear, even while it's open, make its line read:
#   NEW NAME, formerly OLD NAME
# Then use the new name in your groups and sentences.

Places:
Bonneville Pool
Spring Creek Sanctuary
The Dalles Pool
John Day Pool
Klickitat River
Zone 6 = Bonneville Pool, Spring Creek Sanctuary, The Dalles Pool, John Day Pool

Gear:
set gillnets
drift gillnets
dip nets
hoop nets
hook and line
gillnets = set gillnets, drift gillnets
platform gear = dip nets, hoop nets, hook and line

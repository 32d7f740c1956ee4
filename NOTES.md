# Notes

## Open questions
- **Which saved lanes count as mine?** A save writes every lane, but I count only those that you changed. So if a reload replaces your lane with somebody else's, and you then save other work, their lane isn't printed when it's replaced in turn. A lane of yours that reached the file another way, by a failed save or because an editor made the same change, does count, and is printed with the saved lanes, since rule 21 asks for that. Is that what you meant?

## Rules that must always hold
1. A region's traffic all goes to the first surviving site in its lane, and is stranded only if none survives.
2. Served and stranded queries add up exactly to demand, in every round.
3. All the sites that are overloaded in a round withdraw together, and no others. A chain is never shown as over while a site is still above its limit.
4. The order in which the regions' lanes are listed never affects the outcome.
5. The results that I see cover every single-site outage, and are for the lanes as they are now.
6. Reordering a lane never adds, drops or repeats a site, and changes nothing else.
7. My work isn't lost, and saving doesn't overwrite somebody else's, except as the rules below allow.
8. A figure on the screen is never cut short.
9. Within the limits that README.md gives for the screen, I can always read which site I'm about to move, and where each region's traffic goes.
10. A site or a region that follows a stray line break is never silently taken for part of a comment.
11. Whatever the program saves opens again, as the lanes that were on the screen.
12. Nothing that's printed at the end can put an old demand or limit back in my file.
13. Taking a suggestion, or all of them, never makes any outage worse, and never changes a first choice unless I allowed it.
14. I'm told that no single move helps only when no allowed move would make an outage better and none worse.
15. The order in which the regions are listed never affects what's suggested.
16. A long search never traps my unsaved lanes.
17. After a reload, every result is for the reloaded network, and no old demand or limit remains.
18. A reload that fails changes nothing but the status line.
19. Reloading never writes to the file.
20. Once Esc has abandoned a search, that search changes no lane, and the keys after it aren't lost.
21. If a reload takes away a lane that I changed, saved or not, it's printed at the end, unless a later save has written that same lane.
22. Unsaved lanes are dropped by r or q only when that same key has just asked me.

## Other rules
- A site at exactly its limit stays up, with nothing spare.
- A plan that's overloaded with all sites up is accepted and flagged. Each outage starts with all the other sites up, so an overloaded site withdraws in round 1 of those too.
- A withdrawn site stays out for the rest of that outage, even once its load has gone.
- The network comes from a text file, and the program changes only the order within each lane.
- Spare capacity is what the surviving sites could still take once an outage has settled. It counts every surviving site, even one that the stranded regions can't use.
- An outage is worse if it strands more queries, or strands as many and topples more sites. The status line compares with the lanes as they were opened, last reloaded or last saved, and a suggestion with the lanes as they are now.
- A file needs at least one site and one region, and a lane needs at least one site, with none twice. Its lines may come in any order, and any byte order marks at its start are ignored and kept.
- Outside a comment, a carriage return or a form feed is a space, and the other four stray line breaks are refused as control characters.
- A name is one word with no `#` or control character, and case matters. No two sites share a name, nor do two regions.
- A save changes only the order of the sites in each lane, so comments and spacing stay. The sample can't be saved.
- A save is refused if the file has been changed or removed elsewhere since it was opened, reloaded or saved. The screen goes on showing the old figures until r reloads it, and nothing is ever merged.
- If a reload would drop an unsaved lane, r has to be pressed twice. It doesn't ask about a lane that the file now has, except after a failed save that may have replaced the file, since a power loss could undo that. A file that can't be reloaded is reported at the first r.
- The saved and the unsaved lanes that reloads drop are printed under a heading each, oldest first and each once under its heading. Those of one reload are in the order that their regions had before it. q doesn't ask about them.
- "Lanes changed" names only whole regions, so if the first is too long for the row, it just gives their number.
- "Not reloaded" takes one row, so that the panels stay as they are. It leaves out the file's name, and a long reason is shortened by whole words. Only a regular file is reloaded, since reading a pipe again could wait forever.
- A reload also keeps the site that's selected in the rounds, by name, or selects the first if it has gone.
- Another editor's write in the instant before a save replaces the file can be lost, and there are no backups. Only copies of this program on one machine take turns.
- A save follows a symbolic link. Any other hard link to the file keeps the old lanes.
- If the disk fails during a save, the file is whole, but may hold the old lanes or the new. Until a save or a reload succeeds, a lane that differs from either counts as unsaved, even after an undo. If the file can't be read back after the failure, a later save replaces either version, whoever wrote it.
- A paste withdraws r's question or q's as a key does, and so does selecting another row with the mouse.
- With unsaved changes, q has to be pressed twice. After that, Ctrl-C or SIGTERM, the unsaved lanes are printed, in the order of their regions in the file. With nothing unsaved or dropped by a reload, nothing is printed.
- Unsaved lanes, and any that a reload dropped, are lost if the terminal closes, and there's no recovery file.
- The program is for about a dozen sites, with names within README.md's limits. It doesn't refuse more, but the spare panel doesn't scroll, a site's name of over 24 columns is cut there, and with hundreds of sites a move can take seconds.
- At 80 by 24, the sample shows 13 lanes beside all 13 outages, and every site's spare capacity. Its rounds show all 12 sites with their gauges, beside 16 regions and where they came from.
- Scrolling through the regions in the rounds also selects that region's lane on the main screen.
- Undo goes back through every move since the program started or last reloaded, even past a save. One u takes back all that one Enter or one a did in the list of suggestions, and leaves the cursor on the site that moved first.
- When two neighbors change places, the suggestion names the one that moves earlier, since that's the earlier new place.
- No network is refused a search. Keys that are typed ahead count if it ends within a second. During a longer one, the list isn't shown, and of its keys only Esc, a and c count. Others, such as Enter or s, are dropped.
- a changes no lane until its last search has ended and the next key has been read, or about 75 ms have passed with none. If that key is Esc, the moves are dropped, however short the search. Another a is ignored, and any other key makes the moves and then counts on the main screen. During a search of over a second, c and Ctrl-C drop them too, and SIGTERM always does.
- The main screen's keys, including s and q, do nothing in the list. Selecting a row there doesn't move the main screen's cursor, and c selects the top row again.
- The exit code is 0 however safe the lanes are, 2 for a wrong argument or a file that can't be read or has a mistake, 1 if the terminal or the output can't be used, and 130 after Ctrl-C.

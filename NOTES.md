# Notes

## Rules that must always hold
1. A region's traffic all goes to the first surviving site in its lane, and is stranded only if none survives.
2. Served and stranded queries add up exactly to demand, in every round.
3. All the sites that are overloaded in a round withdraw together, and no others. A chain is never shown as over while a site is still above its limit.
4. The order in which the regions are listed never affects an outcome or what's suggested.
5. The results that I see cover every single-site outage, and are for the lanes as they are now. After a reload, no old demand or limit remains.
6. Reordering a lane never adds, drops or repeats a site, and changes nothing else.
7. My work isn't lost unless the terminal closes. r and q drop an unsaved lane only when that same key has just asked me, and a long search never traps one. My unsaved lanes are printed at the end. So is any lane of mine that a reload took away, saved or not, unless a later save has written that same lane.
8. Nothing that's printed at the end can put an old demand or limit back in my file.
9. Whatever the program saves opens again, as the lanes that were on the screen. It doesn't overwrite somebody else's work, apart from the two cases under "Saving" below.
10. Reloading never writes to the file, and a reload that fails changes nothing but the status line.
11. A site or a region that follows a stray line break is never silently taken for part of a comment.
12. A figure on the screen is never cut short. Within the limits that README.md gives, I can always read which site I'm about to move, and where each region's traffic goes.
13. Taking a suggestion, or all of them, never makes any outage worse, and never changes a first choice unless I allowed it.
14. I'm told that no single move helps only when no allowed move would make an outage better and none worse.
15. Once Esc has abandoned a search, that search changes no lane, and the keys after it aren't lost. Keys that arrive together and spell one of a terminal's own codes are read as that code, and not as Esc.

## Other rules
These are the ones that neither SPEC.md nor README.md gives.

### Outages
- A site at exactly its limit stays up, with nothing spare.
- A plan that's overloaded with all sites up is accepted. Each outage starts with all the other sites up, so an overloaded site withdraws in round 1 of those too.
- A withdrawn site stays out for the rest of that outage, even once its load has gone.
- An outage's spare counts every surviving site, even one that the stranded regions can't use.

### The file
- Its lines may come in any order, and any byte order marks at its start are ignored and kept.
- A name is one word with no `#` or control character, and case matters.
- The stray line breaks are a carriage return, a vertical tab, a form feed, U+0085, U+2028 and U+2029. Once one has come in a comment, the rest of the line may hold only spaces, tabs and more of those six. A refusal gives the line's number, counted by line feeds.
- Outside a comment, a carriage return or a form feed is a space, and the other four stray line breaks are refused as control characters.

### Saving
- A save is refused if the file has been removed, as it is if it has been changed. The screen goes on showing the old figures until r reloads it, and nothing is ever merged.
- A save follows a symbolic link. Any other hard link to the file keeps the old lanes.
- If the disk fails during a save, the file is whole, but may hold the old lanes or the new. Until a save or a reload succeeds, a lane that differs from either counts as unsaved, even after an undo.
- Somebody else's work can be overwritten in two cases, and there are no backups. One is another editor's write in the instant before a save replaces the file, since only copies of this program on one machine take turns. The other follows a failed save whose file couldn't be read back, when a later save replaces either version, whoever wrote it.

### Reloading, and the lanes that are printed
- A saved lane is mine only if I changed it, however it reached the file: by a save, by one that failed, or because an editor made the same change.
- r doesn't ask about an unsaved lane that the file now has, except after a failed save that may have replaced the file, since a power loss could undo that.
- A file that can't be reloaded is reported at the first r. "Not reloaded" takes one row, so that the panels stay as they are. It leaves out the file's name, and a long reason is shortened by whole words.
- Only a regular file is reloaded, since reading a pipe again could wait forever. One that another program has half written is reloaded, if that half describes a network.
- "Lanes changed" names only whole regions, so if the first is too long for the row, it just gives their number.
- A reload also keeps the site that's selected in the rounds, by name, or selects the first if it has gone.
- The lanes that reloads replaced are printed oldest first, and each once under its heading. Those of one reload are in the order that their regions had before it. q doesn't ask about them.
- The unsaved lanes come last, in the order of their regions in the file. All are printed after q, Ctrl-C or SIGTERM, and a heading with no lanes is left out.

### The keys
- A paste withdraws r's question or q's as a key does, and so does selecting another row with the mouse.
- Undo goes back through every move since the program started or last reloaded, even past a save. It leaves the cursor on the site that moved first.
- Scrolling through the regions in the rounds also selects that region's lane on the main screen.

### Suggestions
- Moves are ranked by the stranded queries that they'd leave, and then by the toppled sites, keeping the first choice, the fewest places moved, the region's name by code points, the earliest new place and the earliest old place. So when two neighbors change places, the suggestion names the one that moves earlier.
- The main screen's keys, including s and q, do nothing in the list. Selecting a row there doesn't move the main screen's cursor, and c selects the top row again.
- Keys that are typed ahead of a search count if it ends within a second. During a longer one, the list isn't shown, and of its keys only Esc, a and c count. Others, such as Enter or s, are dropped. Esc and Ctrl-C wait for the move that's being tried, which takes about as long as a move by hand.
- a changes no lane until its last search has ended and the next key has been read, or about 75 ms have passed with none. Another a is ignored, and any other key but Esc makes the moves and then counts on the main screen. During a search of over a second, c and Ctrl-C drop the moves as Esc does, and SIGTERM always drops them.

### Making room
- The two panels may go one above the other, or the selected region and its lane may get a line above them. Regions' names may be shortened, and long lists scroll.
- In the rounds, a site's gauge gives way before its name is shortened, and shorter figures or a wider screen leave room for longer names. The site that a region came from is shown only if there's room.
- In the suggestions, a lane or a list of outages that doesn't fit ends by saying how many more there are.

### Limits and exit codes
- The program is for about a dozen sites. It doesn't refuse more, but the spare panel doesn't scroll, a site's name of over 24 columns is cut there, and with hundreds of sites a move can take seconds.
- The exit code is 0 however safe the lanes are, 2 for a wrong argument or a file that can't be read or has a mistake, 1 if the terminal or the output can't be used, and 130 after Ctrl-C.

# Reviews

## 2027-01-07, after reloading was added (763b4b3)
**No bug was found.**

### What was tried
All of this was on the built program, and all but `--suggest` on a terminal.
- 1,750 random keys, edits elsewhere and resizes, compared at each step with a separately written model: the selection, each outage's stranded and spare figures, r's question and the file's bytes, and then the lanes printed at the end. `--suggest` matched that model on 600 small networks with many ties.
- Reloading a file that's empty, cut short, not UTF-8, removed, a folder, a pipe, a link that loops or a link that now leads elsewhere, and one that has shrunk or grown while its lists were scrolled.
- Two copies saving and reloading one file, keys typed ahead, a paste, the mouse, and Ctrl-Z with an edit and `fg`. Ctrl-C, SIGINT, SIGTERM and SIGHUP each printed the dropped and the unsaved lanes.
- A byte order mark, Windows line endings, wide and combining characters, names such as `site` and `region`, and the longest names and figures that README.md promises at 80 by 24.
- 200,000 regions, where a move, a reload and a save each took under half a second.

### For the owner to decide
The ticket, README.md or NOTES.md allows each of these, but they could hurt. "The small file" is `site a 100`, `site b 100`, `site c 100`, `region r1 60 a b c` and `region r2 30 b c`.
1. **r says nothing when an edit elsewhere has undone lanes that you saved.** Open the small file here and in an editor. Press `>` and s, which saves r1 as `b a c`. In the editor, which still has the old lane, change r1's demand and write the file. r says "Reloaded." and r1 is `a b c` again. u can't bring the saved lane back, and nothing is printed at the end. Should a reload say which lanes it changed?
2. **Lanes that a reload dropped can't be seen until you quit, and are lost if the terminal closes.** In the small file, press `>`, r and r. Nothing on the screen then says that a lane is waiting to be printed, and s can't save it. Closing the terminal left no copy of it, or of a later unsaved lane.
3. **r's question stays open while you look around.** Press `>` and r, move the selection, and visit the rounds and the suggestions. The question is still on the status line, and a single r then drops the lane. It's printed at the end.
4. **A file that's cut short between two words of a lane reloads as a good one.** Without its last ` c`, the small file gives "Reloaded.", so an r during another program's write can show results for part of the network. A save is refused once that write has ended.
5. **s is dropped during a long search.** With 2,000 regions, `>`, f, s and then Esc left the file as it was. The status line does still say "* Changed."
6. **A save leaves another hard link to the file with the old lanes,** and says "Saved."

### What README.md calls proved
Each of these slips was made in a copy, and all 186 claims were still proved. README.md now says that those jobs are only tested.
- `App.is_changed` with `and` in place of `or`, so that r drops unsaved lanes with no question, and they aren't printed.
- `Network.lane_line` giving a count in place of the sites, so that a reload takes any order of a lane for the same lane.
- `OpenFile.save` starting from an empty text in place of the one that was read.

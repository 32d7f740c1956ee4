# Reviews

## 2027-01-07, after reloading was added (763b4b3)
**No bug was found.**

### What was tried
All of this was on the built program, and all but `--suggest` on a terminal.
- 1,750 random keys, edits elsewhere and resizes, compared at each step with a separately written model: the selection, each outage's stranded and spare figures, r's question and the file's bytes, and then the lanes printed at the end. `--suggest` matched that model on 600 small networks with many ties.
- Reloading a file that's empty, cut short, not UTF-8, removed, a folder, a pipe, a link that loops or a link that now leads elsewhere, and one that has shrunk or grown while its lists were scrolled.
- Two copies saving and reloading one file, keys typed ahead, a paste, the mouse, and Ctrl-Z with an edit and `fg`. Ctrl-C, SIGINT, SIGTERM and SIGHUP each printed the dropped and the unsaved lanes.
- A byte order mark, Windows line endings, wide and combining characters, names such as `site` and `region`, and the longest names and figures that README.md promises at 80 by 24.
- 200,000 regions, where a move, a reload and a save each took under half a second.

### For the owner to decide
The ticket, README.md or NOTES.md allows each of these, but they could hurt. "The small file" is `site a 100`, `site b 100`, `site c 100`, `region r1 60 a b c` and `region r2 30 b c`.
1. **r says nothing when an edit elsewhere has undone lanes that you saved.** Open the small file here and in an editor. Press `>` and s, which saves r1 as `b a c`. In the editor, which still has the old lane, change r1's demand and write the file. r says "Reloaded." and r1 is `a b c` again. u can't bring the saved lane back, and nothing is printed at the end. Should a reload say which lanes it changed?
2. **Lanes that a reload dropped can't be seen until you quit, and are lost if the terminal closes.** In the small file, press `>`, r and r. Nothing on the screen then says that a lane is waiting to be printed, and s can't save it. Closing the terminal left no copy of it, or of a later unsaved lane.
3. **r's question stays open while you look around.** Press `>` and r, move the selection, and visit the rounds and the suggestions. The question is still on the status line, and a single r then drops the lane. It's printed at the end.
4. **A file that's cut short between two words of a lane reloads as a good one.** Without its last ` c`, the small file gives "Reloaded.", so an r during another program's write can show results for part of the network. A save is refused once that write has ended.
5. **s is dropped during a long search.** With 2,000 regions, `>`, f, s and then Esc left the file as it was. The status line does still say "* Changed."
6. **A save leaves another hard link to the file with the old lanes,** and says "Saved."

### What README.md calls proved
Each of these slips was made in a copy, and all 186 claims were still proved. README.md now says that those jobs are only tested.
- `App.is_changed` with `and` in place of `or`, so that r drops unsaved lanes with no question, and they aren't printed.
- `Network.lane_line` giving a count in place of the sites, so that a reload takes any order of a lane for the same lane.
- `OpenFile.save` starting from an empty text in place of the one that was read.

## 2027-01-07, a second look at the same program (ae4b0fd)
**One bug was found.**

### Bug: an Esc that's typed during a search is lost, along with the key after it
This can make a move that you backed out of, skip a save, or swallow Ctrl-C.

**Input.** The sample with 400 more regions, on which f took 0.6 s to open the list:

    cp examples/world.lanes big.lanes
    for i in $(seq 400); do echo "region x$i 1 sea sjc ord iad gru lhr"; done >> big.lanes
    tmp/main big.lanes

Type each row's keys in a new run, 0.2 s apart, so that Esc and the next key both come before the list opens. On a faster machine, add regions.

| Keys | The right answer | What the program did |
|-|-|-|
| f, Esc, ↓, Enter | The rounds open, and no lane changes | It took the top suggestion: east-eu became `fra lhr ams bom`, with "* Changed. Better: fra, sin." |
| `>`, f, Esc, s | "Saved.", with us-west's new lane in the file | The list stayed open, and the file wasn't written |
| `>`, f, Esc, Ctrl-C | It prints the unsaved lane, and exits with 130 | It went on running, with the list open |
| f, and once the list is open, a, Esc, ↓ (a took 1.5 s) | The main screen, with no lane changed | It made all the moves, with "* Changed. Better: sjc, fra, sin." |

**Why those are right.** NOTES.md says that keys typed ahead count if the search ends within a second, that Esc counts during a longer one, and that Esc before a's last search has ended drops its moves. README.md says that Esc goes back, "changing no lane", and that Ctrl-C quits during a search. The first three rows give the right answer on the plain sample. The first two also do on this file with the keys 1.2 s apart, and the last does without its ↓.

The first three rows each failed in three tries of three, and also with just 100 regions that have lanes of 12. With 5,000 more regions in place of the 400, and the keys 0.3 s apart, the third row was still searching 10 s later, though Ctrl-C without the Esc quit. No saved work is lost, and u takes the unwanted moves back.

### What else was tried
All of this was on the built program, and showed no bug.
- A failing disk, which the last review left out: errors injected into a save's syncs, rename, lock, chown and chmod, and a limit on the file's size. The file stayed whole, the status line was true to it, and q asked when a failed save had replaced it. An edit elsewhere during the save's sync was kept, and the save refused.
- A file name of 255 bytes, and a file's owner, mode and extended attribute, which a save kept. I ran as root, so I didn't try a save that permissions forbid.
- A file given through a pipe, redirected input and output, `TERM=dumb` and `NO_COLOR`.
- The rounds and the suggestions on screens as small as 1 by 1, and the panel's focus after a resize or a reload that rearranges the panels.
- Figures that add up to 2^63 − 1, a demand of 0, lanes that are overloaded with all sites up, and names with emoji, Persian or a `+`.

### For the owner to decide
NOTES.md allows each of these, and the last review doesn't list them.
1. **Esc doesn't stop an a that ends within a second.** With 200 more regions in the file above, a took 0.5 s. An Esc 0.1 s after it was ignored, and all the moves were made. NOTES.md says both that Esc drops them and that it counts as typed ahead. Which should win?
2. **An outage's spare counts sites that the stranded regions can't use.** With `site a 100`, `site b 100`, `site c 1000`, `region r1 60 a b` and `region r2 60 b a`, losing a strands every query and shows 1,000 spare.
3. **Sites whose names begin with the same 23 columns can look alike.** `resolver.frankfurt.example-1` and `-2` are both `resolver.frankfurt.exam…` in the spare panel and in the rounds' list of sites.
4. **The spare panel can't show every site of a larger network.** At 80 by 24, with 20 sites that have names of 16 columns, the last four are left out, and only a `…` in the border says so.
5. **An edit in the instant before a save replaces the file is lost, and the status line says "Saved."** With the rename delayed, a limit that was raised from 100 to 120 went back to 100.

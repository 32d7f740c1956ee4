# Resolver Fallback Lanes

A full-screen terminal program for the operators of a name resolver. Each region has a *lane*: the sites that it will use, in order of preference. As you reorder a lane, the program tries every single-site outage, withdraws overloaded sites round by round, and shows the chains of failure and the spare capacity that remains. It can also suggest the moves that break those chains.

```text
 Of 12 outages, 2 would topple other sites and 2 would strand queries
╭ Lanes ───────────────────────────────╮╭ Outages ─────────────────────────────╮
│  Region  Demand  Lane                ││Chain of failure     Stranded   Spare │
│* us-west 46,000  sjc ord[sea]nrt    ┃││all sites up                0 495,000 │
│  us-mid  31,000  ord iad sjc sea    ┃││sea                         0 435,000 │
│  us-east 58,000  iad ord sjc lhr    ┃││sjc                         0 405,000 │
│  canada  17,000  sea ord iad        ┃││ord                         0 385,000 │
│  mexico  14,000  sjc ord iad gru    ┃││iad                         0 380,000 │
│  brazil  27,000  gru iad            ┃││gru                         0 455,000 │
│  uk      38,000  lhr ams iad fra    ┃││lhr                         0 405,000 │
│  france  26,000  ams lhr fra iad    ┃││ams                         0 400,000 │
│  nordics 15,000  ams fra lhr        ┃││fra → ams → lhr → i…  147,000 167,000 │
│  germany 44,000  fra ams lhr iad     ││jnb                         0 460,000 │
│  east-eu 24,000  fra ams lhr bom     ││bom                         0 430,000 │
│  africa  16,000  jnb lhr fra gru     ││sin → bom → fra → a…  244,000  79,000 │
│  gulf    13,000  bom fra jnb sin     ││nrt                         0 390,000 │
╰──────────────────────────────────────╯╰──────────────────────────────────────╯
╭ Spare capacity: sin → bom → fra → ams+jnb → lhr → iad+gru ───────────────────╮
│sea ━·····  43,000  sjc ━━━━━·  15,000  ord ━━━━··  21,000  iad out, round 5  │
│gru out, round 5    lhr out, round 4    ams out, round 3    fra out, round 2  │
│jnb out, round 3    bom out, round 1    sin lost            nrt ━━━━━━       0│
╰──────────────────────────────────────────────────────────────────────────────╯
* Changed. Better: sjc.
↑↓←→ pick tab panel <> move u undo f suggest enter rounds s save r reload q quit
```

`fra → ams → lhr → iad+bom` means that losing fra overloads ams, which withdraws and overloads lhr, and then iad and bom withdraw together.

## Running it

    stet build
    tmp/main                        # opens a made-up resolver with a dozen sites
    cp examples/world.lanes my.lanes
    tmp/main my.lanes               # opens a file, which s saves and r reloads
    tmp/main --report my.lanes      # prints every round of every outage as text
    tmp/main --suggest my.lanes     # prints the moves that would break the chains

In the sample, losing sjc topples sea. Press → and then `>` to have us-west try ord before sea, and that chain is gone.

| Key | What it does |
|-|-|
| ↑ ↓ | Select a region, or an outage. Its failed sites are struck out in the lanes, and the site that serves each region is green |
| Tab | Switch between the two panels |
| ← → | Select a site in the lane |
| `<` `>`, or Shift with ← → | Move that site earlier or later |
| u | Undo a move, or all that one Enter or one a did in the suggestions |
| f | List the suggestions |
| Enter | Step through the selected outage with ← →, and go back with Esc |
| s | Save the lanes |
| r | Reload the file |
| q | Quit |

Esc counts however soon another key follows it. A terminal sends Alt with a key as Esc and then that key, so **Alt with a key is taken as those two keys:** Alt-s goes back, and then saves. The exception is Esc and two or more keys that spell one of a terminal's own codes, as Esc `[` `A` spells ↑. If they all arrive together, as they may during a search, they're read as that code.

A file has a line for each site, with its limit, and one for each region, with its demand and its lane. The numbers are whole queries per second, and `#` begins a comment.

    site ams 95000
    site fra 110000
    region nordics 15000 ams fra
    region germany 44000 fra ams

A line ends at a line feed, and Windows line endings work too. Some editors also break a line at a carriage return, a vertical tab, a form feed, U+0085, U+2028 or U+2029. Once one of those six has come in a comment, the rest of the line may hold only spaces, tabs and more of the six. Otherwise the file is refused, since that text may not have been meant as a comment. The message gives the line's number, counted by line feeds.

A save is refused if the file has been changed elsewhere, until you reload it. If you quit with unsaved lanes, their order is printed, with no demands or limits:

    # These lanes weren't saved. Copy each one's sites into its region's line:
    us-west: sjc ord sea nrt

A lane's line isn't written as the file's lines are, so the file is refused if you paste one in whole.

With unsaved lanes, q asks first, and so does an r that would drop one. Only the same key, pressed next, answers. Any other key withdraws the question and does its own job. Resizing withdraws nothing.

**Unsaved lanes are lost if the terminal closes,** as it does when an SSH session drops. There's no recovery file, so save as you go.

## Reloading
On the main screen, r reads the file again and shows the network that it now describes. From then on, the status line compares with the reloaded lanes, a save keeps the reloaded figures, comments and spacing, and u goes back no further.

The status line names each region that's in both networks and whose lane on the screen has changed, as in "Reloaded. Lanes changed: us-west, east-eu." If they don't all fit, it ends by saying how many more there are.

The same region, site and outage stay selected, by name. For one that has gone, the first region, the lane's first site or "all sites up" is selected. If the file can't be read or has a mistake, the status line says why, and nothing else changes.

A reload doesn't carry unsaved lanes over. If it would drop one, r has to be pressed twice, and that lane is printed when the program ends, unless you've saved the same lane by then:

    # A reload replaced these unsaved lanes. Their sites may have changed since:
    us-west: sjc ord sea nrt

A reload can also replace or remove a lane that you changed and saved, as when an editor writes back its old text. Neither r nor q asks about that. The lane that you last saved is printed before any others, again unless you've saved the same lane by then:

    # A reload replaced these saved lanes. Their sites may have changed since:
    east-eu: fra lhr ams bom

## Suggestions
A suggestion moves one site to another place in its lane, and the rest keep their order. Compared with the lanes as they are now, saved or not, it makes at least one outage better and none worse. "All sites up" counts as an outage.

f lists each region's best suggestion, best first, with the stranded queries and toppled sites that it would leave, added over all the outages. Moves are ranked by those two totals, and then by keeping the first choice, the fewest places moved, the region's name by code points, the earliest new place and the earliest old place.

| Key | What it does in the list |
|-|-|
| ↑ ↓ | Select a move, to see its lane before and after, and the outages that get better |
| Enter | Make that move |
| a | Make the best move, search again, and go on until no move helps |
| c | Allow or forbid changes of first choice. They start forbidden |
| Esc | Go back, changing no lane. As the next key after a, it stops a, however short the search |

**Safe lanes may exist even when no single move helps.** Reaching them may take several moves together, of which the first does nothing or makes an outage worse.

`--suggest` prints what a would do, and writes no file. Add `--first-choices` to allow changes of first choice. For the sample, it prints:

    Of 12 outages, 3 would topple other sites and 2 would strand queries
    east-eu: fra lhr ams bom # better: fra, sin
    se-asia: sin nrt bom sjc # better: sin
    us-west: sjc ord sea nrt # better: sjc
    No single outage topples a site or strands a query

With 12 sites and 100 regions with lanes of six, the list opens within a second. No network is refused a search, but ten times the regions take about a hundred times as long, and a searches again after each move. A search that takes over a second shows its progress. Esc then abandons it, and Ctrl-C quits and prints your unsaved lanes as usual. Either waits for the move that's being tried, which takes about as long as a move by hand.

## What fits on the screen
At 80 by 24 or larger, with site names of up to 16 columns, region names of any length, and figures of up to seven digits:
- The selected site in the selected lane is shown whole. A region's name may be shortened, but the selected region's can be read whole if it has up to 40 columns.
- In the rounds, each site's row shows its name whole, with its load, limit and spare, or why it's down. In that list, **a name is whole up to 28 columns,** or 42 while the site is up, and more with shorter figures or a wider screen. A long name takes the gauge's room before it's shortened. Each region's row shows whole the site that it goes to, or "stranded". The site that a region came from is shown if there's room.
- In the suggestions, the selected row's region and the site that moves are shown whole, within those same limits. So is its lane before and after, if it has up to 14 sites. A longer lane, or a list of outages that doesn't fit, may end by saying how many more there are.

To make room, the two panels may go one above the other, or the selected region and its lane may get a line above them. Long lists scroll.

At any size, a demand, load, limit, spare, stranded or toppled figure is shown whole or not at all.

## What's proved
These hold for every network. A network has at least one site and one region, and no two sites or two regions share a name. Each lane has at least one site, and none twice. The limits add up to at most 2^63 − 1, and so do the demands.

The proofs stop at the answers. Putting them into words, in the right place on the screen or in what's printed, is only tested. So is which key does what.

**The rounds**
- A region's traffic all goes to the first surviving site in its lane, and is stranded only if none survives.
- Served and stranded queries add up exactly to demand, in every round.
- All the sites that are overloaded in a round withdraw together, and no others. The rounds always end, and they end as soon as no site is above its limit.
- Listing the regions in another order changes no round of any outage.
- The results cover every single-site outage, and are always for the lanes as they are now.
- Working out the rounds and the spare capacity never overflows or panics.

**What you act on**
- A site's spare is its limit less the demand that goes to it. An outage's spare is the surviving sites' limits less all the demand that isn't stranded, and is never negative.
- The count of toppled sites is of those that end up down, apart from the one that was lost.
- The round in which a site is said to have withdrawn is the one round in which it's above its limit. It's up until then, and down from then on.
- The lanes are called safe just if no site is overloaded with all sites up, and no single loss overloads a site or strands a query.
- If a site is overloaded with all sites up, the headline says so. For other unsafe lanes, it counts the outages that topple a site, and those that strand a query.
- An outage is called worse than in the saved lanes just if it strands more, or strands as much and topples more sites. Better is the reverse.

**Moving and undoing**
- A move swaps the selected site with its neighbor and changes nothing else in the network. At the end of a lane it changes no lane.
- Undo restores the lanes as they were before the latest change that hasn't been undone. A change is a move by hand, a suggestion that was taken, or all that one a took.
- After any moves and undos, each lane has just the sites that it was opened or reloaded with, and the cursor is on one of them.
- A first request to quit is refused just if the lanes differ from the saved ones, or from any that a failed save may have left in the file. Only a save or a reload changes which lanes count as saved.

Telling whether a save worked, and whether one that failed may have replaced the file, is only tested. So is that any other key withdraws q's question or r's.

**Reloading**
- After a reload, the lanes, the results and the lanes that count as saved are those of the text that was just read. There's nothing to undo.
- The region, the cursor and the outage are kept by name, as described above. Whether first choices may change stays as it was.
- A reload that fails, or that asks first, changes nothing but the status line's message.
- Reloading never writes to a file.
- A lane that's found to be unsaved, and not in the reloaded file, is replaced only after you've been asked. It's then set aside for printing, until a save writes that same lane.
- A save that works remembers each lane that it writes and that was found to be unsaved or had been set aside. So does a reload, for an unsaved lane that the file has. When a reload takes a remembered lane out of the file, it's kept for printing, until a save writes that same lane.
- Once the file has been read and accepted, the reload goes ahead if no lane is unsaved, or if you've been asked.

Finding the unsaved lanes, telling whether the file has the same lane, remembering the lanes of a failed save, naming the regions that changed, and printing the lanes that were kept are only tested. It's also only tested that r accepts every good file, and that you stay in the same panel.

**Suggestions**
- Each one moves one site in one lane, makes an outage better and none worse, and changes a first choice only if that's allowed. Its new lane, its totals, the outages that it makes better and whether it changes a first choice are all right.
- A finished list has one row for each region that has such a move. That's the region's best, and the rows are best first. That the ranking is the one given above is only tested.
- Taking one suggestion, or all of them, never makes any outage worse, and never changes a first choice unless that's allowed. Once all have been taken, no move helps.
- Searching changes no lane. The moves that a finds are made afterward, and not once the list has been closed.
- A search ends with nothing just if no allowed move would make an outage better and none worse.
- Listing the regions in another order gives a list of the same moves, in the same order and with the same totals, so long as there's memory to try each move.

It's only tested that the a key takes the top row each time, that it comes to an end, and that an Esc is read before its moves are made.

**The file**
- A text is accepted just if it describes a network, and is then read as that network. Reading it never panics. The wording of a refusal, and its line number, are only tested.
- A text is refused if a comment has text after a stray line break, so no site or region there is taken for part of the comment.
- Rewriting a file's text with its lanes reordered changes only the sites' order in those lanes, and the new text reads back as the reordered lanes.

The rest of a save is only tested: that it starts from the text that was last opened or reloaded, that it uses the lanes on the screen, that the rewrite finishes, that the new text reaches the disk, and that it's refused after an edit elsewhere.

**The screen**
- The widths that are chosen for a table's columns fit in the room that it's given, and a column of figures gets the width that it asks for or none. Measuring the figures and drawing them are only tested.

## What's only tested
- **The screens and the report** are compared with a slow model on random networks. At random sizes, each figure in the tables and the spare panel has to be whole, and the right one for its row and column. The lanes, the headline, the status line, a round's totals and what has to fit are checked at 80 by 24 and larger.
- **The keys** are compared with a plain model on random networks. So are the saved file, byte for byte, and the unsaved lanes that are printed at the end, on files with random spacing and comments. What's printed is the same whatever the demands and limits are, and pasting a line of it into a file never puts an old figure back.
- **Keys that are typed ahead** are compared with the same keys typed slowly. Esc is tried with each character after it, and in each turn of a search, and a script types it during the built program's searches.
- **The list of suggestions and `--suggest`** are compared with a slow model on random networks, and so are Enter and a among other moves, undos and saves. A script times the list on the built program, and stops a long search by Ctrl-C and by SIGTERM.
- **Reloads** are mixed with random edits, old versions of the file, moves and saves, and compared with the plain model and with the screen of a file that has just been opened. A script reloads 120,000 regions, a link and a named pipe in the built program.
- **A save** is tried against a failing disk, a kill and a power loss at each step, another operator's save, and an edit or a removal elsewhere. What counts as unsaved after a failure is compared with what the file has held. Two copies of this program on one machine take turns, but another editor's write in the instant before the file is replaced would be lost.

## What's checked at run time
The screens' indexes and arithmetic, and the sums in a suggestion's totals, are checked as the program runs. So is that each lane in a rewritten file has as many sites as before, which is checked before anything is written.

# Resolver Fallback Lanes

This is a full-screen terminal program for the operators of a name resolver. It shows whether losing one site would topple others in turn, and helps you to prevent that.

Each site has a traffic limit, and each region has a *lane*, which lists the sites that it will use in order of preference. As you reorder a lane, the program tries every single-site outage, withdraws overloaded sites round by round, and shows the chains of failure and the spare capacity that remains.

## Breaking a chain
Build the program, and open a copy of the sample file.

    stet build
    cp examples/world.lanes my.lanes
    tmp/main my.lanes

```text
 Of 12 outages, 3 would topple other sites and 2 would strand queries
╭ Lanes ───────────────────────────────╮╭ Outages ─────────────────────────────╮
│  Region  Demand  Lane                ││Chain of failure     Stranded   Spare │
│  us-west 46,000 [sjc]sea ord nrt    ┃││all sites up                0 495,000 │
│  us-mid  31,000  ord iad sjc sea    ┃││sea                         0 435,000 │
│  us-east 58,000  iad ord sjc lhr    ┃││sjc → sea                   0 345,000 │
│  canada  17,000  sea ord iad        ┃││ord                         0 385,000 │
│  mexico  14,000  sjc ord iad gru    ┃││iad                         0 380,000 │
│  brazil  27,000  gru iad            ┃││gru                         0 455,000 │
│  uk      38,000  lhr ams iad fra    ┃││lhr                         0 405,000 │
│  france  26,000  ams lhr fra iad    ┃││ams                         0 400,000 │
│  nordics 15,000  ams fra lhr        ┃││fra → ams → lhr → i…  147,000 167,000 │
│  germany 44,000  fra ams lhr iad     ││jnb                         0 460,000 │
│  east-eu 24,000  fra ams lhr bom     ││bom                         0 430,000 │
│  africa  16,000  jnb lhr fra gru     ││sin → bom → fra → a…  244,000  79,000 │
│  gulf    13,000  bom fra jnb sin     ││nrt                         0 390,000 │
╰──────────────────────────────────────╯╰──────────────────────────────────────╯
╭ Spare capacity: all sites up ────────────────────────────────────────────────╮
│sea ━·····  43,000  sjc ━━━━··  30,000  ord ━·····  79,000  iad ━━━···  57,000│
│gru ━━━━··  13,000  lhr ━━····  52,000  ams ━━····  54,000  fra ━━━···  42,000│
│jnb ━━····  19,000  bom ━━━━··  11,000  sin ━━━···  50,000  nrt ━━━···  45,000│
╰──────────────────────────────────────────────────────────────────────────────╯

↑↓←→ pick tab panel <> move u undo f suggest enter rounds s save r reload q quit
```

1. Find `sjc → sea` among the outages. It means that losing sjc overloads sea, which then withdraws too. In other chains, a `+` joins sites that withdraw together.
2. Press → to select sea in us-west's lane, and `>` to move it after ord. That chain is gone, and the status line says "* Changed. Better: sjc."
3. Press s to save, and q to quit. The file now has us-west's lane as `sjc ord sea nrt`, and the rest of it is as it was.

There are three other ways to run it.

    tmp/main                        # opens the sample, which can't be saved or reloaded
    tmp/main --report my.lanes      # prints every round of every outage as text
    tmp/main --suggest my.lanes     # prints the moves that would break the chains

## The keys
| Key | What it does |
|-|-|
| ↑ ↓ | Select a region, or an outage |
| Tab | Switch between the two panels |
| ← → | Select a site in the lane |
| `<` `>`, or Shift with ← → | Move that site earlier or later |
| u | Undo a move, or all that one Enter or one a did in the suggestions |
| Enter | Open the selected outage's rounds |
| f | List the suggestions |
| s | Save the lanes |
| r | Reload the file |
| q | Quit |

The lanes strike out the sites that fail in the selected outage, and the site that serves each region is green. The status line compares each outage with the lanes as they were opened, last reloaded or last saved. An outage is *worse* if it strands more queries, or strands as many and topples more sites, and *better* is the reverse.

In the rounds, ← and → step through the outage, and Esc, Enter or q goes back to the main screen. A site's gauge is green below 90% of its limit, yellow from there up to the limit, and red above it.

## The file
A file has a line for each site, with its limit, and one for each region, with its demand and its lane. The numbers are whole queries per second, and `#` begins a comment.

    site ams 95000
    site fra 110000
    region nordics 15000 ams fra
    region germany 44000 fra ams

## Saving and quitting
A save changes only the order of the sites in each lane, so your comments and spacing stay. It's refused if the file has been changed elsewhere, until you reload it.

With unsaved lanes, q asks first. Only another q, pressed next, answers. Any other key withdraws the question and does its own job, but resizing doesn't withdraw it. If you do quit, those lanes are printed:

    # These lanes weren't saved. Copy each one's sites into its region's line:
    us-west: sjc ord sea nrt

They have no demands or limits, and the file is refused if you paste such a line in whole.

**Unsaved lanes are lost if the terminal closes,** as it does when an SSH session drops. There's no recovery file, so save as you go.

## Reloading
On the main screen, r reads the file again and shows the network that it now describes. Later saves start from that text, and u goes back no further. If the file can't be read or has a mistake, the status line says why, and nothing else changes.

The status line names the regions that are in both networks and whose lanes on the screen have changed, as in "Reloaded. Lanes changed: us-west, east-eu." It counts any that don't fit. The same region, site and outage stay selected, by name. For one that has gone, the first region, the lane's first site or "all sites up" is selected.

A reload doesn't carry unsaved lanes over, so r asks first, as q does, if it would drop one. It doesn't ask before it replaces or removes a lane that you changed and saved, as when an editor has written back its old text. Both kinds are printed when the program ends, unless you've saved the same lane by then:

    # A reload replaced these saved lanes. Their sites may have changed since:
    east-eu: fra lhr ams bom
    # A reload replaced these unsaved lanes. Their sites may have changed since:
    us-west: sjc ord sea nrt

## Suggestions
A suggestion moves one site to another place in its lane, and the rest keep their order. Compared with the lanes as they are now, saved or not, it makes at least one outage better and none worse. "All sites up" counts as an outage.

Pressing f lists each region's best suggestion, best first, with the stranded queries and toppled sites that it would leave, added over all the outages.

| Key | What it does in the list |
|-|-|
| ↑ ↓ | Select a move, to see its lane before and after, and the outages that get better |
| Enter | Make that move |
| a | Make the best move, search again, and go on until no move helps |
| c | Allow or forbid changes of first choice, which start forbidden |
| Esc | Go back, changing no lane. As the next key after a, it stops a, however short the search |

A search that takes over a second shows its progress. Esc then abandons it, and Ctrl-C quits and prints your unsaved lanes as usual.

**Safe lanes may exist even when no single move helps.** Reaching them may take several moves together, of which the first does nothing or makes an outage worse.

`--suggest` prints what a would do, and writes no file. Add `--first-choices` to allow changes of first choice. For the untouched sample, it prints:

    Of 12 outages, 3 would topple other sites and 2 would strand queries
    east-eu: fra lhr ams bom # better: fra, sin
    se-asia: sin nrt bom sjc # better: sin
    us-west: sjc ord sea nrt # better: sjc
    No single outage topples a site or strands a query

## Limits
**The network** needs at least one site and one region, and no two sites or two regions may share a name. Each lane needs at least one site, and none twice. The limits may add up to at most 2^63 − 1, and so may the demands.

**A search** of 12 sites and 100 regions with lanes of six ends within a second. No network is refused one, but ten times the regions take about a hundred times as long, and a searches again after each move.

**The screen** shows a figure whole or not at all, at any size. At 80 by 24 or larger, with site names of up to 16 columns and figures of up to seven digits, you can always read these:
- On the main screen, the selected site is whole, and so is its region's name if that has up to 40 columns.
- In the rounds, each site's row has its load, limit and spare, or why it's down, and each region's row says where it goes. In the list of sites, even a name of 28 columns is whole, or one of 42 while the site is up.
- In the suggestions, the selected move's region and site are whole within the same limits, and so are its lanes if they have up to 14 sites.

**There are no Alt keys.** A terminal sends Alt with a key as Esc and then that key, so Alt-s goes back and then saves. Esc counts however soon another key follows it, unless the keys arrive together and spell one of a terminal's own codes, as Esc `[` `A` spells ↑.

**A line** of the file ends at a line feed, and Windows line endings work too. A comment is refused if it has text after a stray line break, such as a lone carriage return, since an editor may show that text as a line of its own.

NOTES.md has the finer rules.

## What's proved
These hold for every network within the limits above.

**The rounds**
- A region's traffic all goes to the first surviving site in its lane, and is stranded only if none survives.
- Served and stranded queries add up exactly to demand, in every round.
- All the sites that are overloaded in a round withdraw together, and no others. The rounds always end, as soon as no site is above its limit.
- Listing the regions in another order changes no round of any outage.
- The results cover every single-site outage, and are always for the lanes as they are now.
- Working out the rounds and the spare capacity never overflows or panics.

**The figures**
- A site's spare is its limit less the demand that goes to it. An outage's spare is the surviving sites' limits less all the demand that isn't stranded, and is never negative.
- The toppled sites are those that end up down, apart from the one that was lost. Each is said to withdraw in the one round in which it's above its limit, and is down from then on.
- The lanes are called safe just if no site is overloaded with all sites up, and no single loss overloads a site or strands a query. If a site is overloaded with all sites up, the headline says so. For other unsafe lanes, it counts the outages that topple a site and those that strand a query.
- An outage is called worse or better than in the saved lanes just if it is.
- A table's columns fit in its room, and a column of figures gets the width that it asks for or none.

**Moving, undoing and quitting**
- A move swaps the selected site with its neighbor, if it has one, and changes nothing else in the network.
- Undo restores the lanes as they were before the latest move, suggestion or a that hasn't been undone.
- Each lane always has just the sites that it was opened or reloaded with, and the cursor is on one of them.
- A first request to quit is refused just if the lanes differ from the saved ones, or from any that a failed save may have left in the file. Only a save or a reload changes which lanes count as saved.

**Reloading**
- Once the file has been read and accepted, a reload goes ahead if no lane is unsaved, or if you've been asked. After any reload, the lanes, the results and the saved lanes are those of the text that was read, and there's nothing to undo.
- The region, the cursor and the outage are kept by name, and whether first choices may change stays as it was.
- A reload never writes to a file. One that fails, or that asks first, changes nothing but the status line's message.
- A lane that's found to be unsaved, and not in the reloaded file, is replaced only after you've been asked.
- A save remembers each lane that it writes and that was found to be unsaved or replaced. So does a reload, for an unsaved lane that the file has. If a reload takes a remembered lane out of the file, or drops an unsaved one, that lane is kept for printing until a save writes it.

**Suggestions**
- Each one moves one site in one lane, makes an outage better and none worse, and changes a first choice only if that's allowed. Its new lane, its totals, the outages that it makes better and whether it changes a first choice are all right.
- A finished list has the best move of each region that has one, best first. It's empty just if no allowed move helps.
- Taking one suggestion, or all of them, never makes any outage worse or changes a first choice unless that's allowed. Once all have been taken, no move helps.
- Searching changes no lane. The moves that a finds are made afterward, and not once the list has been closed.
- Listing the regions in another order gives the same moves, in the same order and with the same totals, so long as there's memory to try each.

**The file**
- A text is accepted just if it describes a network, and is then read as that network. Reading it never panics.
- A text is refused if a comment has text after a stray line break.
- Rewriting a file's text with its lanes reordered changes only the sites' order in those lanes, and the new text reads back as the reordered lanes.

## What's only tested
The proofs stop at the answers. These jobs are only tested, mostly against slow models on random networks.

- **The screens and the report.** That covers putting the answers into words, measuring and drawing each figure in its row and column, and what fits at 80 by 24.
- **The keys.** That covers which key does what, withdrawing a question, and keys that are typed ahead, including that an Esc is read before a's moves are made.
- **Your lanes.** That covers finding the unsaved ones, telling whether a file has the same lane, remembering those of a failed save, and printing them at the end.
- **Reading and reloading.** That covers a refusal's wording and line number, that r accepts every good file, naming the regions that changed, and staying in the same panel.
- **Saving.** That covers starting from the text that was last read, using the lanes on the screen, finishing the rewrite, reaching the disk, refusing after an edit elsewhere, and telling whether a save worked or may have replaced the file. A save is tried against a failing disk, a kill, a power loss and another operator's save.
- **Suggestions.** That covers the ranking in NOTES.md, that a takes the top row each time and comes to an end, and how long a search takes.

The screens' indexes and arithmetic, and the sums in a suggestion's totals, are checked as the program runs. So is that each rewritten lane has as many sites as before, before anything is written.

To run all the checks, use `stet prove --thorough` and then `stet test --thorough --scripts`.

# Notes

## Open questions
- **Is a site at exactly its limit overloaded?** The spec doesn't say. Here it isn't: it stays up, with nothing spare.
- **What if a site is overloaded before anything fails?** Here the plan is accepted, and "all sites up" is tried beside the single-site outages. Each outage starts with all the other sites up, so such a site withdraws in round 1 of those too.
- **Can a withdrawn site come back once its load has gone?** Here it stays out for the rest of that outage.
- **Where do the sites and lanes come from?** The spec names no source, so they come from a text file, and the program changes only the order within each lane.

## Rules that must always hold
1. A region's traffic all goes to the first surviving site in its lane, and is stranded only if none survives.
2. Served and stranded queries add up exactly to demand, in every round.
3. All the sites that are overloaded in a round withdraw together, and no others. A chain is never shown as over while a site is still above its limit.
4. The order in which the regions' lanes are listed never affects the outcome.
5. The results that I see cover every single-site outage, and are for the lanes as they are now.
6. Reordering a lane never adds, drops or repeats a site, and changes nothing else.
7. My work isn't lost, and saving doesn't overwrite somebody else's.

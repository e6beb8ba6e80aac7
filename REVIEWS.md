# Reviews

## 2027-01-08, at 5f1c808
**No bug found.** The gaps below could hurt a user, and are for the owner to decide.

### What was tried
All of it was run through the built program.
- 30,000 random batches of `I`, `D`, `X`, `M`, `N` and `Z` lines, on guides of three towns, with houses near 0
  and near 999999. A separate model that keeps every house agreed on each guide, account and rejection code.
  16,938 of the batches were accepted.
- 643,372 street names made of awkward words and punctuation, and 6,000 runs with a damaged byte or two.
  None panicked.
- `Z` lines that were damaged, misplaced or repeated, zones 0 and 99999, and centers that look like the
  account's own words. Each file cut at every byte, given twice over, and given in the other's place.
  A guide inside a batch. CR LF and a byte order mark.
- Links, pipes, an OUT that exists, a guide replaced during a run, four runs at once to one OUT, and runs
  killed as they saved. OUT was always whole or absent.
- The largest batches, of renamings, of moves, and of zones with moves, on 999,999 ranges: 5 to 13 seconds.

### For the owner to decide, worst first
1. **A guide that loses a `C` line gives that town's ranges to the town above, with no warning.** Take
   `C BROOK` out of examples/annexation/guide.txt, and send Ashby's batch 7 with no changes. It's accepted with
   "No address's routing changes." The new guide has no Brook, and its 399 addresses are sorted in among
   Ashby's. A last town with no ranges can be cut off unnoticed, too. The `G` record counts only ranges, as was
   asked. Should it count towns as well?
2. **A look-alike spelling gives one real address two zones.** With houses 1-99 in zone 1, inserting them in
   zone 2 is accepted for `North Parkway` and `N Parkway`, `Main Street Ramp` and `Main St Ramp`, `Old Fifth St`
   and `Old 5th St`, `NW 5th Ave` and `N. W. 5th Ave`, and `O'Brien Rd` and `OBrien Rd`. README.md allows these, and
   says to check each gain on a new street. But a move shows no gain: annexing houses to `N Parkway` 1-99, in a
   town that has `North Parkway` 1-99, gets no E42, and is under "Change address only". Should the account
   name each street that's new to a town, as it does each new zone?
3. **A line that's cut in its last name is accepted.** Cut the `M` line of examples/annexation/batch.txt after
   column 134, and the 200 houses go to a KING RD in Brook, while Ashby gets none. A cut `Z` line adds
   `LAKE F` for LAKE FIRE DISPATCH, which no later batch can correct, and a cut `N` line renames a street
   `OLD MILL` for OLD MILL RD. The account tells what was done, but its reader has to notice.
4. **Two towns can pick the same new zone unawares.** Brook sends `Z 00007 Lake Fire`, and then Ashby does. That's
   a repeat, so they share zone 7. The only sign is that Ashby's account has no "New zone" line.
5. **A renaming can put two houses at one address, where a move gets E42.** With ELM ST 1-9 and OAK ST 1-9 in
   one zone, renaming OAK ST to ELM ST leaves 9 addresses of 18. The account says "Change street name only",
   and nothing of a merge.

These are settled or documented already, and behave as README.md and NOTES.md say:

6. A guide with no `G` record that has lost a range is accepted, with "No address's routing changes."
7. The account follows houses. If moves swap ELM ST 1-9 and OAK ST 1-9, and each house keeps its zone, it says
   "Change address only", though a call from 1 Elm St now reaches another center. Retired houses whose
   addresses a move takes, in the same zone, have no line at all.
8. Ranges that all overlap are slow: 16,000 nested insertions took 17 seconds, and 16,000 overlapping moves 20.

## 2027-01-08, at fa07042
**No bug found.** This review looked where the one above didn't. It adds four gaps for the owner.

### What was tried
All of it was run through the built program.
- **What rejections say.** 24,000 batches in 400 chains, each run on the last accepted guide, with blank lines
  strewn in. A house-by-house model found the line number, addresses, zones and other line true in all 21,440
  rejections, of E31 to E34, E36 and E40 to E42. None left out a clashing or lost house, or an `M` line with E42.
- **Five earlier releases,** built from the history, on 535,917 awkward street names. Each name that one of them
  wrote is read today, as the same street as the spelling that it came from, if that's still accepted. On 10,000
  batches without `Z`, the last release gave today's guide, account and codes. So did the one before it, on the
  5,000 without `M`.
- **The same 10,000 shuffled,** which changed no verdict, and each new guide run again with an empty batch, which
  changed only its batch number.
- **Slips:** every wrong letter on `I`, `X`, `M`, `N` and `Z` lines, and a column added or lost at each place.
  CR alone, Ctrl-Z, NULs, tabs, UTF-16, EBCDIC, accents, signed numbers and 100 MB of noise.
- **Saving:** two dozen odd command lines and names for OUT, a link or a file where the partial folder goes,
  umasks, a group's folder, closed output, and limits on file size and open files.
- **Lopsided sizes:** one change across 400,000 ranges, 400,000 changes in one range, 400,000 streets merged or
  renamed in a ring, 400,000 towns, and one line 999,999 times. None took over 6 seconds. A guide of ten million
  ranges came back whole, in 16 seconds and 3.2 GB.

### For the owner to decide, worst first
9. **An annexation can bring back a name that the receiving town has just given up.** Ashby renames ELM ST, in
   zone 1, to KING RD. Brook hasn't heard, and then moves MILL RD 1-9 to Ashby's `Elm St` 1-9, in zone 2. Sent
   the other way round, the move gets E42. In this order it's accepted, under "Change address only", and a caller
   who still says 1 Elm St reaches another center. Should the account name a street that's new to a town, as in 2?
10. **A word that only looks like an abbreviation is spelled out, with no warning.** A guide's `PT Barnum Sq`,
    `Sta Maria Rd` and `CT Route 8` become POINT BARNUM SQ, STATION MARIA RD and COURT ROUTE 8, and the account
    says only "No address's routing changes." An `N` line back to `PT Barnum Sq` is accepted, and does nothing.
    That follows README.md's lists. Should the account list respellings, so that someone sees a wrong one?
11. **`N` typed for `I` gets by E09 if the line has a second fault.** An `N` line for `Elm St` that goes on
    `000101 000109 B`, with no zone, or `000101 000109 Q 00001`, is accepted, and all of ELM ST takes that as its
    name. The ticket asked for exactly four words, and the account shows the renaming. Should any new name that
    begins with two six-digit numbers be refused?
12. **A renaming can stand in for the insertion that a `D` line needs.** With ELM ST 1-9 in zone 1 and OAK ST 1-9 in
    zone 2, delete the first and rename OAK ST to ELM ST. There's no E41, and 9 addresses of 18 are left, though none
    was retired. The account says that ELM ST changes center. This is 5, across two zones, and a move there gets E42.

Seen, and harmless: the order of overlapping insertions can change where the new guide cuts a range, but not
its routing. A fault past line 9,999,999 pushes its explanation one column to the right.

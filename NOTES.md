# Notes

## Open questions
None.

## Rules that must always hold
1. No address is ever in two zones, under any recognized spelling of its street. A batch that would put
   one in two is rejected.
2. An address never loses coverage unless the batch explicitly retires it. A house that's renamed or
   moved is covered at its new address.
3. The odd and even sides of a street are judged separately, and an address that a batch doesn't
   name keeps its zone.
4. Every moved house has exactly one new address, in the zone asked for, and no two houses of the old guide
   end up at one address, unless one is retired.
5. A batch never changes the name, number or zone of a house that another town already has.
6. A batch is applied whole or not at all, and never if it's cut short, repeated or out of turn.
7. The guide that a run is given is never changed, and nobody ever finds half of a result.
8. The account says nothing untrue, and leaves nothing out. It lists every address whose routing changed,
   and every moved house whose address or center changed, with the old and the new. It names as new just the
   zones that are new to the guide, with their centers, and the streets that are new to a town.
9. Every zone that a new guide's ranges use is listed in it exactly once.
10. A newly written guide that has lost a town or a range, wherever it's cut, never yields another guide,
    so long as its `G` record is whole.
11. A street keeps the standard name that it has today, when its guide is read again and in any later release
    that accepts it. So two spellings that are one street today stay one street.
12. The next run can read every guide that the program writes, or wrote before. The exception is an old guide
    in which spellings that have been recognized since then clash, as FOX RDG and FOX RIDGE may, or grow past
    48 characters. The team mends those lines by hand.

## Other rules
These are the ones that neither SPEC.md nor README.md gives.

### Guides
- An empty file is a guide with no towns, so any batch for it is rejected, with E20.
- A wrong count is reported at the `G` record's line, along with any clashes, unless a line is damaged
  or out of place. Its words are "should have 2 towns, but has 1" or "should have 1 range, but has 2". If
  both counts are wrong, the ranges come first.
- A copy that loses its `G` record as well as a town or a range reads as an older guide. So does one that loses
  a town and the `G` record's second count. One that has lost its whole start is still refused for its missing
  zones, unless all that's left is towns with no ranges.
- The new guide has every town's ranges sorted, and doesn't merge neighboring ones. The order of overlapping
  insertions can change where it cuts a range, but not its routing.
- A batch with no `Z` line leaves the guide's zones in the order that they had.
- A batch can't add a town or remove a zone. The team edits the guide for that, and to change a zone's center.

### Ranges, zones and names
- A range's ends needn't be on its side: 0-100 odd means 1-99, and is written that way. So is 5-5 both,
  as 5-5 odd.
- An address that's listed twice in one zone isn't an error, so an insertion may overlap any houses in
  their own zone, even renamed ones. The new guide lists the address once.
- Two zones clash even if they share an answering center.
- A new zone needn't be used.
- Names of towns and centers are put in capitals, without periods, commas or repeated blanks. They
  aren't abbreviated.
- An `M` line's new town is also the sender's own if it names the sender, or is blank once it's standardized, as
  a lone period is.

### Rejections
- A line gets just one of E01 to E07 and E09, which are listed together. Numbers in columns 52-64 of an `N` line
  get E09 even if the rest is too long, as when `N` is typed for `M`, and only E01 or a fault before column 52
  comes first. A new name that's a range once it's standardized gets E09 only if its line has no other fault.
  `000101 00010 B` is neither, and is a good new name.
- A second header or trailer, E08, is looked for once no line has any of those.
- E37 goes by the last house and not by the range's end, so 90-100 odd may move to 999991.
- A `Z` line gets E39 at most once, and lines that use its zone get no E30.
- A renamed house that meets another gets E42 and not E40, even in another zone. An `N` line that leaves the
  standard name as it was renames no house, so it never gets E42.
- Where a line's houses meet several others, its E42 names a house that isn't moved, if it meets one.

### The account
- A retired address doesn't take its street's new name, so the account lists it under the old one.
- If a batch retires ELM ST 1-9, and renames or moves OAK ST 1-9 there, the account lists the renaming or the move.
  If that puts the addresses in another zone, it also lists the retired houses as changing to that zone.
- Streets that swap names are under "Change street name only", even if their centers differ.
- A move that changes addresses has one line, even if it spans several ranges, and is neither a loss nor a gain.
- A street that comes back in a later batch is new again. Names that are swapped, or a street that's retired and
  refilled in one batch, aren't new.
- A respelling isn't a renaming, so the account doesn't list it. That goes for a guide that was written
  before a spelling was recognized, too: its FOX RDG becomes FOX RIDGE, once.

### Saving
- A run that has saved OUT but can't print its summary warns, and still exits with 0 or 1.
- A run that's killed as it saves leaves a folder `.partial-tree-of-OUT` beside OUT. The next run to that
  OUT removes it.

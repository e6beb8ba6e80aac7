# Notes

## Open questions
None.

## Rules that must always hold
1. No address is ever in two zones. A batch that would put one in two is rejected.
2. An address never loses coverage unless the batch explicitly retires it. A house that's renamed or
   moved is covered at its new address.
3. The odd and even sides of a street are judged separately, and an address that a batch doesn't
   name keeps its zone.
4. A batch is applied whole or not at all, and never if it's cut short, repeated or out of turn.
5. The account lists every address whose routing changed, and says nothing untrue of any.
6. The guide that I give is never changed, and I never find half of a result.
7. No recognized spelling of a street lets an address have two zones. README.md lists them.
8. Two spellings that are one street today stay one street.
9. A street's name, once written in a guide, doesn't change when that guide is read again.
10. A newly written guide that has lost a town or a range, wherever it's cut, never yields another guide,
    so long as its `G` record is whole.
11. The next run can read every guide that the program writes, or wrote before, unless spellings that
    have been recognized since then clash or grow too long.
12. No street that is still accepted changes its standard name.
13. Every moved house has exactly one new address, in the zone asked for, and shares it with no other house.
14. A batch never changes the name, number or zone of a house that another town already has.
15. The account gives every moved house's true old and new address and center, if any of them changed.
16. Every zone that a new guide's ranges use is listed in it exactly once.
17. The account names every zone that is new to the guide as new, with its true center, and no other.
18. No two houses of the old guide end up at one address, unless one is retired.
19. The account names every street that's new to a town, and no other.

## Other rules
- The columns and the rejection codes are this program's own. There's no other layout to match.
- A renaming takes no coverage away: the house keeps its zone under the new name, and the old name
  leaves the guide.
- An address that's listed twice in one zone isn't an error. The new guide lists it once.
- A run takes one batch. Give its new guide to the next run.
- Each town numbers its batches from 1, with no gaps. A rejected batch doesn't use up its number, and
  an accepted one with no changes does.
- A batch can't add a town, remove a zone or change a zone's center. The team edits the guide for that.
- A batch adds zones by `Z` lines, each of which counts as a change. Its own `I` and `M` lines may use them,
  wherever they stand, and so may any town's later batches. Nothing has to.
- A `Z` line may repeat the guide, but not an earlier `Z` line's zone, even with the same center. A line gets
  E39 at most once, and lines that use its zone get no E30.
- A batch with any `Z` line, even one that only repeats the guide, puts all of the guide's zones in number
  order. One with none leaves them in the order that they had.
- Two zones clash even if they share an answering center.
- A guide that already gives an address two zones, in any town, is refused. A batch can't mend it.
- A wrong count is reported at the `G` record's line, along with any clashes, unless a line is damaged
  or out of place. Its words are "should have 2 towns, but has 1" or "should have 1 range, but has 2". If
  both counts are wrong, the ranges come first.
- A guide with no `G` record stays readable, so a copy that loses that as well as a town or a range reads
  as an older guide. So does one that loses a town and the `G` record's second count. One that has lost its
  whole start is still refused for its missing zones, unless all that's left is towns with no ranges.
- An old guide is refused if FOX RDG and FOX RIDGE now clash, or if spelling out a word such as MTN takes a
  name over 48 characters. The team mends those lines by hand.
- An empty file is a guide with no towns, so any batch for it is rejected, with E20.
- E09 is listed with the batch's E01 to E07, and a line gets just one of them. Numbers in columns 52-64 get E09
  even if the rest is too long, as when `N` is typed for `M`, and only E01 or a fault before column 52 comes
  first. A new name that's a range once it's standardized gets E09 only if its line has no other fault.
- A second header or trailer, E08, is looked for once no line has E01 to E07 or E09.
- A batch may retire an address and cover it again. The account then tells only the net change.
- A retired address doesn't take its street's new name, so the account lists it under the old one.
- A retired address that another street takes isn't listed as lost. If the batch retires ELM ST 1-9 and
  renames OAK ST 1-9 to ELM ST, the account lists the renaming, and if OAK ST is in another zone, it lists
  the retired houses as moving there.
- The account follows the houses, so streets that swap names are under "Change street name only", even
  if their centers differ.
- A move shifts every house by the same amount, counted from the lowest on the range's side. Houses leave
  with the deletions and arrive with the insertions. The receiving town's batch number doesn't change.
- A moved house may take a retired or an emptied address, and an insertion may overlap it in the same zone.
  Any other house of the old guide that would be at that address is E42, at each `M` line at fault.
- An `N` line renames only the houses that aren't moved or retired, and none if the standard name stays as it
  was. If one of those would meet another house, that's E42 and not E40, whatever their zones. An insertion
  may overlap them in the same zone.
- An `M` line's new town is the sender's own if it names the sender, or is blank once it's standardized, as
  a lone period is.
- E37 goes by the last house and not by the range's end, so 90-100 odd may move to 999991.
- A move that changes addresses has one line in the account, even if it spans several ranges, and is neither
  a loss nor a gain. One that keeps its town, street and numbers is told as a change of zone, if any.
- An address that a move empties and only an insertion fills is a gain. A retired address that a moved
  house takes is told as when a renamed street takes it.
- `Old Ft Rd`, `Rocky Mt Rd`, `Market St Bridge`, `Hwy 12 W Byp` and `East Avenue S` keep the readings that
  README.md gives, so each may be in another zone than its look-alike.
- A range's ends needn't be on its side: 0-100 odd means 1-99, and is written that way. So is 5-5 both,
  as 5-5 odd.
- The new guide has every town's names standardized and its ranges sorted. Neighboring ranges aren't
  merged.
- A street is new to a town if the new guide has a range on it there and the old one had none, by standard
  names. So one that comes back in a later batch is new again, and names that are swapped, or a street that's
  retired and refilled in one batch, aren't.
- A respelling isn't a renaming, so the account doesn't list it. That goes for a guide that was written
  before a spelling was recognized, too: its FOX RDG becomes FOX RIDGE, once.
- A run that has saved OUT but can't print its summary warns, and still exits with 0 or 1.
- A run that's killed as it saves leaves a folder `.partial-tree-of-OUT` beside OUT. The next run to that
  OUT removes it.
- A street whose standard name is over 48 characters is refused, in a guide as in a batch.
- Names of towns and centers are put in capitals, without periods, commas or repeated blanks. They
  aren't abbreviated.

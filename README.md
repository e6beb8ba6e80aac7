# rangecheck

`rangecheck` is a command for a team that routes emergency calls. It checks a town's changes to the team's
street guide, and reports which addresses would gain, lose or change their answering center.

- A **zone** is a numbered response area. Its calls go to one **answering center,** such as the city police.
- The **guide** is a text file that gives each address its zone. It does that by **ranges,** such as the odd
  house numbers from 1 to 99 on one street of one town.
- A **batch** is a numbered text file of changes from one town. It can insert, delete, retire and move ranges,
  rename streets and add zones.

The command tries one batch on a copy of the guide. It then writes either a new guide with an **account** of
what changed, or a list of the batch's faults. A batch is rejected whole if it would give any address two
zones, or take an address's zone away without retiring it.

Start with [the example](#an-example) and [what to do next](#what-to-do-next). After those, this page says
[what's proved and what's only tested](#whats-proved-and-whats-only-tested), and ends with a
[reference](#reference) to the columns, spellings, codes and limits.

## An example
The guide [examples/guide.txt](examples/guide.txt) has two zones (`Z`) and one town (`C`), whose last batch was
number 6. Each of its ranges (`R`) has a street, a low and a high number, a side (odd, even or both) and a zone.

    Z 00001 CITY POLICE
    Z 00002 COUNTY SHERIFF
    C ASHBY                        000006
    R ELM ST                                           000001 000100 B 00001
    R MILL RD                                          000001 000040 B 00002
    R N OAK AVE                                        000001 000099 O 00001
    R N OAK AVE                                        000002 000098 E 00002

Ashby sends batch 7, [examples/good-batch.txt](examples/good-batch.txt). After its header (`H`), it deletes (`D`)
some of Elm Street from zone 1, and inserts (`I`) it in zone 2 with ten more houses. It retires (`X`) five houses,
and renames (`N`) Mill Road. Its trailer (`T`) repeats the batch's number, and counts those four changes.

    H Ashby                        000007
    D Elm Street                                       000051 000099 O 00001
    I Elm Street                                       000051 000119 O 00002
    X North Oak Avenue                                 000090 000098 E 00002
    N Mill Road                                        King Road
    T 000007 000004

From the top of this project, build the command and run it:

    stet build -o tmp/rangecheck
    tmp/rangecheck examples/guide.txt examples/good-batch.txt tmp/accepted

It prints `accepted: wrote guide.txt and account.txt`. The new folder tmp/accepted has
[the new guide](examples/accepted/guide.txt), and this account:

    ASHBY, batch 7

    New street in ASHBY: KING RD

    Lose their answering center: 5 addresses
      N OAK AVE 90-98 even: from COUNTY SHERIFF (zone 2) to no zone

    Change answering center: 25 addresses
      ELM ST 51-99 odd: from CITY POLICE (zone 1) to COUNTY SHERIFF (zone 2)

    Gain an answering center: 10 addresses
      ELM ST 101-119 odd: from no zone to COUNTY SHERIFF (zone 2)

    Change street name only: 40 addresses
      MILL RD 1-40 both: renamed KING RD, stays in COUNTY SHERIFF (zone 2)

Suppose that Ashby had sent [examples/bad-batch.txt](examples/bad-batch.txt) instead:

    H Ashby                        000007
    I North Oak Avenue                                 000091 000120 B 00001
    D Mill Road                                        000031 000040 B 00002
    T 000007 000002

Run it the same way, with another folder for the result:

    tmp/rangecheck examples/guide.txt examples/bad-batch.txt tmp/rejected

It prints `rejected: wrote 2 reasons to rejections.txt`. Each line of that file has a code, the number of the
batch's line and an explanation:

    E40 0000002 N OAK AVE 92-98 even would be in zone 2 (the guide) and zone 1 (line 2)
    E41 0000003 MILL RD 31-40 both would have no zone: insert it again, or retire it

## What to do next
`rangecheck GUIDE BATCH OUT` only reads GUIDE and BATCH. It makes the folder OUT, which mustn't exist
yet, and which appears whole or not at all. The exit code says how the run ended.

**If the batch is accepted,** the code is 0, and OUT has `guide.txt` and `account.txt`.
1. Read the account, since the program can't tell whether a change is what the town meant. Look hardest at the
   addresses that lose or change their center, and check each [new street](#new-streets) for a misspelling.
2. If the account is right, put the new `guide.txt` into use, and give it to the next run, whichever town that's
   for. It records the batch's number, so the same batch can't be applied to it again.
3. If the account is wrong, keep the old guide, and ask the town for a corrected batch with the same number.

**If the batch is rejected,** the code is 1, and OUT has only `rejections.txt`.
1. Keep using the old guide, since none of the batch's changes were made.
2. Send `rejections.txt` to the town. The [table of codes](#rejections) explains each fault.
3. Have the town mend the batch, and send all of it again with the same number. Run that with a new OUT.

**If the command line is wrong, a file can't be read or the guide itself is flawed,** the code is 2. Nothing is
saved, and the message says what to mend. A batch can't mend a flawed guide, so edit the lines that are named.

**If OUT can't be saved,** as when it already exists, the code is 3. Run the command again with another OUT.

## What's proved and what's only tested
`stet prove --thorough` checks the proofs, which hold for every input. `stet test --thorough --scripts` runs the
tests, which try only some inputs.

The proofs run from the bytes that are read to the text that's handed over to be saved. What a file's
bytes mean is defined in [src/layout.stet](src/layout.stet), by [the columns](#the-files). Three limits apply to
every rule that's proved:
- **Names are taken as they're standardized,** and standardizing is only tested. So one real address can
  still have two zones, under spellings that aren't recognized as one street.
- **The files are taken as they arrive,** and not all damage shows. An older guide that doesn't count
  its towns can lose a `C` line and be accepted, with that town's ranges in the town above. A line that's
  cut in its last name is read with what's left, and an `M` line that has lost its town stays in the sender's.
- **The run has to finish.** That it does, without a crash, is only tested.

### It's proved that a new guide does no harm
These rules, from [src/harm.stet](src/harm.stet), hold whenever a new guide is saved.
- It gives no address two zones, or a zone with no center, in any town. The next run can read it.
- It lists just the zones of the old guide and of the batch's `Z` lines, once each, with the centers that
  those give. So no zone's center changes.
- Every house of the old guide still has a zone, unless its own town retires it with an `X` line. It has the
  same zone, unless its own town names it on a `D`, an `X` or an `M` line.
- No two houses of the old guide end up at one address, by any mix of renamings and moves, unless one is
  retired.
- Another town's houses keep their street names, numbers and zones.
- A range holds just the houses between its ends, on its own side or sides.
- Every house on an `M` line was in that line's old zone, and is in its new zone at the town, street and
  number that the line asks for. No line sends it anywhere else, and no other house of the old guide ends
  up there.
- The batch is its town's next, its trailer has its number and counts its changes, and the new guide
  has that number.
- The new guide begins with a `G` record that counts its ranges and its towns. Any count in the old one was true.

### It's proved that the result is exact
- A guide is refused if, and only if, a line doesn't fit its columns or is out of place, a town or a zone is
  listed twice, a count in its `G` record is wrong, an address has two zones or a zone has no center.
- Nothing is added or dropped in reading a guide's zones, towns and addresses, or a batch's changes.
- A batch is accepted if, and only if, it has none of the faults in the [table of codes](#rejections).
- A renamed street takes the name on its own `N` line, and no other street's name changes.
- Each zone of the new guide has just the addresses that the batch inserted or moved there, and those that
  it had and the batch didn't remove, under any new street name.
- Other towns only gain the houses that are moved to them, and keep their batch numbers.
- What's saved in OUT is the answer for the GUIDE and the BATCH that you named. The exit code is then 0 for
  an accepted batch and 1 for a rejected one, or 3 if the save failed.

### It's proved that the account is true
The account follows each house to its new address. So if two streets swap names, it says that their
houses stay in their zones, even though a call that gives one of those names may now reach another center.
- It names as new just the zones that the new guide has and the old one didn't, once each, in number
  order, with their centers in the new guide.
- It names as new just the streets that a town has a range on in the new guide, and had none on in the old.
- It lists every house whose zone, street name, number or town changed, and no other, with its true old and
  new zone and center. The exception is a retired house whose address is filled again, by an insertion, a
  renaming or a move. That's told as a change of zone, if any, and never as a loss.
- Each line is grouped with its own kind of change, and a heading's total is the sum of the houses on its
  lines.
- Each move that changes addresses has a line with just its houses' old addresses and their new ones, and
  their new town if it's another.
- An inserted address is a gain unless a house of the old guide ends up there, or was retired from there.
  So one that a move or a renaming empties, and only an insertion fills, is a gain.

### Some rules are checked on every run
The program can write only OUT. Before it saves, it checks that every name in the
new guide reads back unchanged, which the proofs about that guide rest on. It also checks once more that no
address has two zones in a town that receives houses. If either check ever failed, it would crash with
exit code 101, and save nothing.

### The rest is only tested
- Standardizing names is only tested. Streets drawn from the [lists of spellings](#street-spellings) show that a
  street's recognized spellings are one street. Every name that four of 19 awkward words can make shows that
  spellings which the first release took for one street still are one. The check on names passes on those too,
  on random punctuation, and on each direction, title and type.
- Tests show that a new guide which loses its end, at any byte, and a town or a range with it, yields no other
  guide. The proofs cover only a loss that leaves the `G` line whole. [NOTES.md](NOTES.md) says what can get by
  without it.
- Tests check which new names look like a range once they're standardized, and which directions touch another word.
  It's proved that a line is refused once one is found on it, and so is an `N` line with numbers in columns 52-64.
- Tests check a rejection's code, line number and words, and what's said of a flawed guide. That includes
  giving E42 to every `M` or `N` line at fault, and E39 to every such `Z` line.
- Tests check the words of the account's headings, and the words `odd`, `even` and `both` on its lines.
- Tests check the order of the lines in the new guide, its zones included, and under each heading of the account,
  and that neither lists an address twice. They also check the order of the new streets, and that each is named once.
- Tests show that each file's text reaches the disk under its own name, that an existing OUT is left alone, and
  that OUT is whole or absent after a crash.

Whole runs are also compared with a model that keeps each address by itself, both for single batches
and for three towns over hundreds of batches.

## Reference

### The files
Records are lines of printable ASCII, with a letter in column 1 and a blank between fields. Numbers
are right-aligned, with zeros or blanks. The side is `O` for odd, `E` for even or `B` for both.
Trailing blanks, blank lines and CR LF are all allowed. The columns and the rejection codes are this program's
own, and follow no outside standard.

| File | Letter | Record | Columns |
|-|-|-|-|
| Guide | `G` | The counts, which come first | 3-11 number of `R` records, over all towns, 13-21 number of `C` records |
| Guide | `Z` | A zone | 3-7 zone, 9-48 answering center |
| Guide | `C` | A town, whose ranges follow | 3-30 town, 32-37 last batch applied, or 0 |
| Guide | `R` | A range | 3-50 street, 52-57 low, 59-64 high, 66 side, 68-72 zone |
| Batch | `H` | The header, which comes first | 3-30 town, 32-37 batch number |
| Batch | `I` | Insert a range | as `R` |
| Batch | `D` | Delete a range, which the batch has to cover again | as `R`, with its present zone |
| Batch | `X` | Retire a range, which may be left with no zone | as `R`, with its present zone |
| Batch | `M` | Move a range | as `D`, then 74-121 new street, 123-128 new number of its first house, 130-134 new zone, 136-163 new town, or blank for the sender's own |
| Batch | `N` | Rename a street | 3-50 old name, 52-99 new name |
| Batch | `Z` | Add a zone, or repeat one of the guide's | as in a guide |
| Batch | `T` | The trailer, which comes last | 3-8 batch number, 10-15 number of changes |

Every new guide begins with a `G` record, such as `G 000000004 000000002`, and a guide that has fewer or
more ranges or towns than that says is refused. So **whoever adds or removes ranges or towns by hand must
correct the counts.** Zones aren't counted. A guide with no `G` record is still read, but **it can't be
checked for lost lines.** One whose `G` record leaves columns 13-21 blank is checked only for its ranges.

Each town numbers its batches from 1, with no gaps. An accepted batch uses up its number, even if it has
no changes.

The order of the changes doesn't matter. Deletions and retirements are made first, and use the old
street names. They may take part of a range, or span several. Then all the renamings happen at once,
so streets can swap names, or merge where no house numbers meet. Insertions come last, and use the new names.
Moved houses leave with the deletions and arrive with the insertions, so no `N` line renames them.

To merge two spellings of one street, retire the duplicates with `X` lines. A `D` line won't do, since its
houses still count, under their street's new name.

### Moves
An `M` line gives houses a new street, new numbers, another town or all three, and needs no `X` or `I`.
The first house is the lowest on the range's side, and every house shifts by the same amount, so 0-10 odd,
moved to 200, becomes 200-208 even. Ranges may swap places, or shift along their own street. An insertion
may overlap arriving houses in the same zone.

In an annexation, the town that gives up the houses sends the batch. Here Brook hands 200 to Ashby:

    H Brook                        000003
    M Mill Road                                        000100 000299 B 00002 King Road                                        001100 00001 Ashby
    T 000003 000001

Both towns change in one new guide, so the houses are never without a zone. Ashby's batch number stays
as it was. The files are in [examples/annexation](examples/annexation), and the account says:

    New street in ASHBY: KING RD

    Change answering center: 200 addresses
      MILL RD 100-299 both: becomes KING RD 1100-1299 both in ASHBY, from COUNTY SHERIFF (zone 2) to CITY POLICE (zone 1)

A move that keeps its zone is under the last heading, "Change address only". One that keeps its town,
street and numbers is told as a change of zone, if any.

### New zones
A `Z` line adds a zone to the guide, and counts as one change. The batch's `I` and `M` lines may use the
zone, before or after that line, and so may any town's later batches. A batch with a `Z` line leaves all of
the guide's zones in number order. The account begins with those that the old guide didn't have, as for
[examples/zones](examples/zones), which is a batch for the annexation's guide:

    BROOK, batch 3

    New zone 7: LAKE FIRE DISPATCH
    New zone 12: CITY POLICE

A `Z` line may repeat one of the guide's zones, but **it can't give that zone another center.** To send
addresses to another center, put them in a zone that it answers. If a town meant its zone to be new and
the account doesn't name it, the guide already had that zone, perhaps from another town.

### New streets
After any new zones, the account names each street that's new to a town, once, in the new guide's order:

    New street in ASHBY: N PKWY
    New street in BROOK: POND RD

A street is new if the town has a range on it in the new guide and had none in the old, by standard names. It
may come by an insertion, a move or a renaming. **Check each of these,** since the program can't tell if it's:
- **A misspelling,** or another spelling of one of the town's streets. `N Parkway` isn't `North Parkway`, so one
  real address could have two zones.
- **A name that was cut short,** such as OLD MILL for OLD MILL RD.
- **A misread abbreviation.** `PT Barnum Sq` becomes POINT BARNUM SQ.
- **A name that the town has given up,** which callers may still use for other houses.

### Street spellings
Every street field of both files is standardized, and the new guide, the account and the rejections use
the standard form. **Only the spellings below are recognized. Any other counts as a different
street,** so `Fox Rdge` wouldn't clash with `FOX RIDGE`. When the account names a
[new street](#new-streets), check that it isn't an old one spelled another way.

Capitals and extra blanks don't matter, and a period or a comma counts as a blank. A street is read as
`[direction] name [type] [direction]`, from its end, and always keeps a word for its name. Below, each
standard form has its other spellings in parentheses.

- **Directions,** before or after the name: N (NORTH), S (SOUTH), E (EAST), W (WEST),
  NE (NORTHEAST), NW (NORTHWEST), SE (SOUTHEAST), SW (SOUTHWEST). `North Oak Avenue` and
  `n. oak av` are `N OAK AVE`. A direction is one word, so `N.W.` is NW, but `N. W.` and
  `North West` aren't. One in the name isn't abbreviated, so `EAST ST` and `E ST` are different
  streets. Nor is one that follows only a spelling of a type: `AVENUE NORTH` isn't `AVENUE N`, and
  `DR WEST` isn't `Doctor West`, which is `DR W`. Since their directions are in the name,
  `Hwy 12 W Byp` isn't `HIGHWAY 12 WEST BYP`, and `East Avenue S` isn't `E Avenue S`.
- **A direction that touches another word is refused,** in a guide as in a batch, as in `N.W.5th Ave`
  or `5th Ave.N.W.`. That's any stretch with no blank or comma whose periods split it into three words or
  more, with N or S directly before E or W. Set the direction apart with a blank.
- **Types,** after the name: ALY (ALLEY), AVE (AVENUE, AV, AVEN, AVN), BLVD (BOULEVARD, BOUL, BLV),
  BYP (BYPASS), CIR (CIRCLE, CIRC, CRCL), CT (COURT, CRT), CV (COVE), CRES (CRESCENT),
  XING (CROSSING), DR (DRIVE, DRV), EXPY (EXPRESSWAY, EXPWY), EXT (EXTENSION, EXTN),
  FWY (FREEWAY, FRWY), HTS (HEIGHTS), HWY (HIGHWAY, HIWAY), LN (LANE), PKWY (PARKWAY, PKY),
  PL (PLACE), PLZ (PLAZA), PT (POINT), RD (ROAD), RTE (ROUTE, RT), SQ (SQUARE, SQR),
  ST (STREET, STR), TER (TERRACE, TERR), TRL (TRAIL), TPKE (TURNPIKE, TRNPK). In the name they're
  spelled out: `County Rd 5` is `COUNTY ROAD 5`.
- **Titles,** in the name: DR (DOCTOR), FT (FORT), MT (MOUNT), ST (SAINT). The last word of a name
  of several words isn't a title, so `Old Ft Rd` isn't `OLD FORT RD`, and `Rocky Mt Rd` isn't
  `ROCKY MOUNT RD`. That's where ST and DR mean STREET and DRIVE, so `Main St Ext` is
  `MAIN STREET EXT`. Alone between a direction and a type they mean either, and are written short:
  `West Street Extension` is `W ST EXT`. Elsewhere in a name they're only titles, so `Market St Bridge`
  isn't `MARKET STREET BRIDGE`.
- **US** (`U.S.`, `U. S.`, `U S`), when the next word is a spelling of HIGHWAY or ROUTE, or begins
  with a digit. `U.S. Hwy 1` is `US HIGHWAY 1`, and `AVENUE U S` stays.
- **Ordinals,** 1ST (FIRST) to 20TH (TWENTIETH), as the name's first word. `North Second Avenue` is
  `N 2ND AVE`, and `TWENTY FIRST ST` stays.
- **Whole words,** wherever they stand: BEND (BND), BRIDGE (BRG), BROOK (BRK), COMMONS (CMNS),
  CREEK (CRK), CAUSEWAY (CSWY), CENTER (CTR), ESTATES (ESTS), GARDENS (GDNS), GLEN (GLN),
  GROVE (GRV), HARBOR (HBR), HILL (HL), HILLS (HLS), HOLLOW (HOLW), JUNCTION (JCT), LAKE (LK),
  LANDING (LNDG), MEADOW (MDW), MEADOWS (MDWS), MANOR (MNR), MOUNTAIN (MTN), RIDGE (RDG),
  SPRING (SPG), SPRINGS (SPGS), STATION (STA), TRACE (TRCE), VILLAGE (VLG), VALLEY (VLY), VIEW (VW),
  WAY (WY). `Mtn Vw Wy` is `MOUNTAIN VIEW WAY`.

### Rejections
Each line of `rejections.txt` has a code in columns 1-3, the batch's line number in 5-11 (0 for the
file as a whole), and an explanation from column 13. Checks run in stages, and stop after the first
stage that finds a fault, so a mended batch may meet new ones. Where three or more ranges overlap,
not every clash among them is listed.

| Code | Reason |
|-|-|
| E01 | A character isn't printable ASCII. |
| E02 | The record's letter is unknown. |
| E03 | There's text between the fields, or after the last. |
| E04 | A number is missing, isn't digits or isn't right-aligned. |
| E05 | A name is blank or is too long once it's standardized, or a street has a direction that touches another word. |
| E06 | The side isn't O, E or B. |
| E07 | The range holds no house number. |
| E08 | There's a second header or trailer. |
| E09 | An `N` line looks like a range: columns 52-57 and 59-64 hold right-aligned numbers with a blank between them, whatever follows, or its new name, once standardized, is digits, digits, O, E or B, and digits. Such a name is allowed in any other field. |
| E10 | The batch doesn't begin with a header. |
| E11 | The batch doesn't end with a trailer. |
| E12 | The trailer has another batch's number. |
| E13 | The trailer's count is wrong. |
| E20 | The town isn't in the guide. |
| E21 | The batch's number has already been applied. |
| E22 | An earlier batch hasn't been applied yet. |
| E30 | An insertion's zone, or a move's new one, is neither in the guide nor on a `Z` line. |
| E31 | A deleted, retired or moved address isn't in the guide. |
| E32 | A deleted, retired or moved address is in another zone. |
| E33 | An address is deleted, retired or moved twice. |
| E34 | A renamed street isn't in the guide. |
| E35 | A street is renamed twice. |
| E36 | An insertion, or a move within the sender's town, arrives under a name that the batch renames away. |
| E37 | A moved house's new number would be over 999999. |
| E38 | A move's new town isn't in the guide. |
| E39 | A `Z` line's zone is on an earlier `Z` line, or has another center in the guide. |
| E40 | An address would have two zones. |
| E41 | An address would lose coverage without being retired. |
| E42 | A moved or renamed house would share its address with another house of the old guide that isn't retired, in any zone. Every `M` or `N` line at fault is listed once, in a stage between E30's and E40's. |

### Limits
The columns set the limits: house numbers, batch numbers and a batch's changes go up to 999,999, and zones up to
99,999. A street's standard name has at most 48 characters, a center's 40 and a town's 28, in a guide as in a batch.

The largest batch, 999,999 changes, takes about 7 seconds and 1.2 GB on a guide of a million ranges, or
up to 20 seconds and 1.4 GB if each is on a street of its own. Ranges that all overlap each other are much
slower: 16,000 nested on one street take about 30 seconds. To be rejected, 16,000 moves that all overlap where
they arrive take about 17, and as many such renamings about 35.

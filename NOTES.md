# Notes

## Open questions
- **Is there a layout to match?** SPEC.md gives no columns or rejection codes, so they are this
  program's own.
- **Does a renaming take coverage from the old name?** We say that it doesn't: the address is the
  same house, and keeps its zone under the new name. The old name is no longer in the guide.
- **Is an address that's listed twice in one zone an error?** We say that it isn't, since it has
  only one zone. The new guide lists it once.
- **Should one run take several batches?** It takes one, so that it ends in either a new guide or
  rejections. Give that guide to the next run.

## Rules that must always hold
1. No address is ever in two zones. A batch that would put one in two is rejected.
2. An address never loses coverage unless the batch explicitly retires it.
3. The odd and even sides of a street are judged separately, and an address that a batch doesn't
   name keeps its zone.
4. A batch is applied whole or not at all, and never if it's cut short, repeated or out of turn.
5. The account lists every address whose routing changed, and says nothing untrue of any.
6. The guide that I give is never changed, and I never find half of a result.

## Other rules
- Each town numbers its batches from 1, with no gaps. A rejected batch doesn't use up its number, and
  an accepted one with no changes does.
- A batch can't add a town or a zone, or change a zone's center. The team edits the guide for that.
- Two zones clash even if they share an answering center.
- A guide that already gives an address two zones, in any town, is refused. A batch can't mend it.
- A batch may retire an address and cover it again. The account then tells only the net change.
- A retired address doesn't take its street's new name, so the account lists it under the old one.
- A range's ends needn't be on its side: 0-100 odd means 1-99, and is written that way.
- The new guide has every town's names standardized and its ranges sorted. Neighboring ranges aren't
  merged.
- Names of towns and centers are put in capitals, without periods, commas or repeated blanks. They
  aren't abbreviated.

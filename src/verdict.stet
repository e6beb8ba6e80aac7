// From a batch's bytes to the contents of the files that answer it.
import ./account { Account }
import ./batch
import ./faults { Rejected }
import ./guide { Guide }
import ./report
import ./update

pub data Accepted { guide: Text, account: Text }
pub type Verdict = accepted(Accepted) | rejected(Rejected)

pub fn judge(current: Guide, batch_file: [u8]) -> Verdict {
  changes = batch.parse(batch_file) catch rejected { return :rejected(rejected) }
  updated = update.apply(current, changes) catch rejected { return :rejected(rejected) }
  town = changes.header.town
  found = Account.of(current.towns[town].routing, changes, updated.towns[town].routing)
  :accepted(Accepted {
    guide: updated.file(),
    account: report.file(changes.header, found, current.centers),
  })
}

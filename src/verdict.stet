// From a batch's bytes to the contents of the files that answer it.
import ./account { Account }
import ./batch
import ./batch_reader
import ./faults { Rejected }
import ./guide { Guide }
import ./layout { entries_in }
import ./report
import ./screening
import ./update

pub data Accepted { guide: Text, account: Text }
pub type Verdict = accepted(Accepted) | rejected(Rejected)

pub fn judge(current: Guide, batch_file: [u8]) -> Verdict {
  claim (result is :accepted(_))
    == (batch_reader.parse(batch_file) returns given and update.is_sound(current, given))
  claim if result is :accepted(files) { files.answer(current, batch_reader.parse(batch_file)) }

  changes = batch_reader.parse(batch_file) catch rejected { return :rejected(rejected) }
  updated = update.apply(current, changes) catch rejected { return :rejected(rejected) }

  // The account can follow each house to one address, since screening let none move twice.
  proof screening.no_house_moves_twice(changes)
  found = Account.of(current, changes, updated)
  :accepted(Accepted {
    guide: updated.file(),
    account: report.file(changes.header, found, updated.centers),
  })
}

// The new guide's text has the batch applied, and the account's text is true of that same guide.
pub spec fn Accepted.answer(self, current: Guide, changes: batch.Batch) -> Bool {
  any updated: Guide {
    update.is_applied(current, changes, updated)
      and guide.is_in_order(entries_in(@guide))
      and guide.begins_with_its_counts(entries_in(@guide))
      and updated.is_stated_by(entries_in(@guide))
      and accounts_for(@account, current, changes, updated)
  }
}

pub spec fn accounts_for(text: [u8], current: Guide, changes: batch.Batch, updated: Guide) -> Bool {
  any found: Account {
    found.is_true_of(current, changes, updated)
      and report.tells(text, changes.header, found, updated.centers)
  }
}

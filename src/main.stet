// rangecheck GUIDE BATCH OUT
import cli
import file_trees
import io
import system
import ./guide
import ./harm
import ./layout { entries_in }
import ./verdict { Verdict }

// Tries a town's batch of changes on a copy of the street guide. It makes the folder OUT, with
// guide.txt and account.txt if the batch is accepted, or with rejections.txt if it isn't.
data Options {
  guide: cli.File,  // the current guide, which is only read
  batch: cli.File,  // one batch of changes
  out: cli.File,    // a folder that doesn't exist yet
}

Options is cli.Cli { guide as "GUIDE", batch as "BATCH", out as "OUT" }

const exit_rejected: u8 = 1
const exit_bad_input: u8 = 2
const exit_not_saved: u8 = 3

// What's saved is the verdict on the two files that were named, and it does no harm.
claim before save(folder, outcome) {
  any cli.read<Options>(_, _, _, _, _) returned options {
    any io.read(guide_path, _) returned guide_file {
      any io.read(batch_path, _) returned batch_file {
        guide_path == options.guide.path()
          and batch_path == options.batch.path()
          and folder == options.out.path()
          and guide.parse(guide_file) returns current
          and outcome == verdict.judge(current, batch_file)
          and if outcome is :accepted(files) {
            harm.is_avoided(entries_in(guide_file), entries_in(batch_file), entries_in(files.guide))
          }
      }
    }
  }
}

fn main() -> u8 {
  options = cli.read<Options>("rangecheck") catch e { return cli.report(e) }
  (guide_file, batch_file) = (
    io.read(options.guide.path()),
    io.read(options.batch.path()),
  ) catch e {
    return io.report(exit_bad_input, "rangecheck: {e}")
  }

  current = guide.parse(guide_file) catch bad {
    for flaw in bad.flaws {
      Log.line("rangecheck: guide line {flaw.line}: {system.unquoted_line(flaw.message)}")
    }

    return exit_bad_input
  }

  outcome = verdict.judge(current, batch_file)
  proof if outcome is :accepted(files) { harm.none_is_done(guide_file, batch_file, current, files) }
  save(options.out.path(), outcome) catch e { return io.report(exit_not_saved, "rangecheck: {e}") }
  match outcome {
    :accepted(_) => {
      Console.print("accepted: wrote guide.txt and account.txt")
      0
    }
    :rejected(rejected) => {
      Console.print(
        "rejected: wrote {rejected.rejections.size.with_noun("reason", "reasons")} to rejections.txt"
      )
      exit_rejected
    }
  }
}

// The folder is new, and appears whole or not at all. So a guide is never without its account, and
// an earlier run's guide can't be taken for this one's.
fn save(folder: Path, outcome: Verdict) {
  options = system.TreeOptions { max_total_bytes: Size.largest(), mode: 0o666 }
  file_trees.save_tree_with(folder, options, (edit tree) => match outcome {
    :accepted(files) => {
      tree.add_file("guide.txt", add => add(files.guide))
      tree.add_file("account.txt", add => add(files.account))
    }
    :rejected(rejected) => tree.add_file("rejections.txt", add => add(rejected.file()))
  })
}

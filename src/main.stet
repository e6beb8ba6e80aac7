// rangecheck GUIDE BATCH OUT
import cli
import file_trees
import io
import system
import ./guide
import ./harm
import ./layout { entries_in }
import ./verdict { Verdict }

// Tries a town's batch of changes on a copy of the street guide. It makes the folder OUT, with
// guide.txt and account.txt if the batch is accepted, or with rejections.txt if it isn't.
data Options {
  guide: cli.File,  // the current guide, which is only read
  batch: cli.File,  // one batch of changes
  out: cli.File,    // a folder that doesn't exist yet
}

Options is cli.Cli { guide as "GUIDE", batch as "BATCH", out as "OUT" }

const exit_rejected: u8 = 1
const exit_bad_input: u8 = 2
const exit_not_saved: u8 = 3

// What's saved is the verdict on the two files that were named, and it does no harm.
claim before save(folder, outcome) {
  any cli.read<Options>(_, _, _, _, _) returned options {
    any io.read(guide_path, _) returned guide_file {
      any io.read(batch_path, _) returned batch_file {
        guide_path == options.guide.path()
          and batch_path == options.batch.path()
          and folder == options.out.path()
          and guide.parse(guide_file) returns current
          and outcome == verdict.judge(current, batch_file)
          and if outcome is :accepted(files) {
            harm.is_avoided(entries_in(guide_file), entries_in(batch_file), entries_in(files.guide))
          }
      }
    }
  }
}

claim never uses files except [io.read, save]
claim never uses file_trees.TreeWriter.add_file except [add_file]

fn main() -> u8 {
  claim save.calls.size <= 1
  claim save called or cli.read failed _ or io.read failed _ or guide.parse failed _
  claim result >= exit_bad_input or save returned _ or cli.read failed _
  claim if save failed _ { result == exit_not_saved }
  claim every save(_, outcome) returned _ {
    result == if outcome is :accepted(_) { 0 } else { 1 }
  }

  options = cli.read<Options>("rangecheck") catch e { return cli.report(e) }
  (guide_file, batch_file) = (
    io.read(options.guide.path()),
    io.read(options.batch.path()),
  ) catch e {
    return io.report(exit_bad_input, "rangecheck: {e}")
  }

  current = guide.parse(guide_file) catch bad {
    for flaw in bad.flaws {
      Log.line("rangecheck: guide line {flaw.line}: {system.unquoted_line(flaw.message)}")
    }

    return exit_bad_input
  }

  outcome = verdict.judge(current, batch_file)
  proof if outcome is :accepted(files) { harm.none_is_done(guide_file, batch_file, current, files) }
  save(options.out.path(), outcome) catch e { return io.report(exit_not_saved, "rangecheck: {e}") }
  match outcome {
    :accepted(_) => {
      print_summary("accepted: wrote guide.txt and account.txt")
      0
    }
    :rejected(rejected) => {
      print_summary(
        "rejected: wrote {rejected.rejections.size.with_noun("reason", "reasons")} to rejections.txt"
      )
      exit_rejected
    }
  }
}

// Unlike Console.print, this leaves the exit code alone if the line can't be written.
fn print_summary(line: Str) {
  io.write_stdout("{line}\n") catch e {
    Log.line("rangecheck: saved the result, but couldn't print its summary: {e}")
  }
}

// The folder is new, and appears whole or not at all. So a guide is never without its account, and
// an earlier run's guide can't be taken for this one's.
fn save(folder: Path, outcome: Verdict) {
  // The folder gets each of the verdict's files, under its own name, and no other.
  claim before file_trees.save_tree_with(to, _, _) { to == folder }
  claim before add_file(_, name, contents) {
    match outcome {
      :accepted(files) => (name == "guide.txt" and contents == files.guide)
        or (name == "account.txt" and contents == files.account)
      :rejected(rejected) => name == "rejections.txt" and contents == rejected.file()
    }
  }

  claim if succeeds {
    match outcome {
      :accepted(_) =>
        add_file(name: "guide.txt") returned _ and add_file(name: "account.txt") returned _
      :rejected(_) => add_file(name: "rejections.txt") returned _
    }
  }

  options = system.TreeOptions { max_total_bytes: Size.largest(), mode: 0o666 }
  file_trees.save_tree_with(folder, options, (edit tree) => match outcome {
    :accepted(files) => {
      add_file(edit tree, "guide.txt", files.guide)
      add_file(edit tree, "account.txt", files.account)
    }
    :rejected(rejected) => add_file(edit tree, "rejections.txt", rejected.file())
  })
}

fn add_file(edit tree: file_trees.TreeWriter, name: Str, contents: Str) {
  tree.add_file(name, add => add(contents))
}

// Reads the command line and the drafts, and prints the answer.
import cli
import io
import system
import ./changes { Listing }
import ./draft { Draft }
import ./report { Questions }
import ./requests { Length, Refusal, SentenceRange }
import ./sentence_list
import ./source { Source, Unreadable }

// Says how much of an old draft survives, in order, within any stretch of the new one.
type Command =
  | compare(old_draft: cli.File, new_draft: cli.File, Options)  // count the surviving sentences
  // show what was cut, moved and added
  | changes(old_draft: cli.File, new_draft: cli.File, ListOptions)
  | sentences(draft: cli.File)  // list a draft's sentences by number

data Options {
  chapters: List<Text>,           // count within the chapters that have this number, or these words
  passages: List<SentenceRange>,  // count within these sentences of the new draft
  lengths: List<Length>,          // find the most heavily rewritten stretch of this many sentences
}

data ListOptions {
  least: Length = 1,  // leave out the passages that have fewer sentences
  // list only the changes to the new chapters that have this number, or these words
  chapters: List<Text>,
  is_full: Bool,  // show all of each passage's sentences
}

Command is cli.Cli

Options is cli.Cli {
  chapters as "-c --chapter WORDS",
  passages as "-p --passage FIRST-LAST",
  lengths as "-r --rewritten LENGTH"
}

ListOptions is cli.Cli {
  least as "-l --least LENGTH", chapters as "-c --chapter WORDS", is_full as "-f --full"
}

fn run(command: Command) -> Text {
  match command {
    :compare(old_draft, new_draft, options) => {
      questions = Questions {
        chapters: options.chapters,
        passages: options.passages,
        lengths: options.lengths,
      }

      with_sources(old_draft.path(), new_draft.path(), (before, after) => {
        report.answer(before, Draft.read(after), questions)
      })
    }
    :changes(old_draft, new_draft, options) => {
      listing = Listing {
        least: options.least,
        chapters: options.chapters,
        is_full: options.is_full,
      }

      with_sources(old_draft.path(), new_draft.path(), (before, after) => {
        changes.answer(Draft.read(before), Draft.read(after), listing)
      })
    }
    :sentences(file) => {
      text = io.read_text(file.path())
      sentence_list.answer(Draft.read(Source.of(text)))
    }
  }
}

fn with_sources<E>(
  old_path: Path,
  new_path: Path,
  answer: fn(Source, Source) -> Text fails E,
) -> Text {
  source.try_in_place(old_path, new_path, answer) else {
    (before, after) = (io.read_text(old_path), io.read_text(new_path))
    answer(Source.of(before), Source.of(after))
  }
}

fn complain(exit_code: u8, message: Str) -> u8 {
  io.report(exit_code, "survived: {system.unquoted_line(message)}")
}

fn main() -> u8 {
  command = cli.read<Command>("survived") catch e { return cli.report(e) }
  output = run(command) catch e {
    return match e {
      Refusal(refusal) => complain(1, "{refusal}")
      io.Error(unreadable) => complain(2, "{unreadable}")
      Unreadable(_) => panic("a text that's in memory is UTF-8, and can't change")
    }
  }

  io.with_stdout(add => add(output)) catch e { return complain(3, "the output is incomplete: {e}") }

  0
}

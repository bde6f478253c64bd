// The command: reads the files, and prints the report.
import cli
import io
import system
import ./history
import ./passages
import ./present
import ./report { Damage }
import ./search { MinLetters }
import ./undo_file

// Finds passages that were deleted from a document, or left on a branch that was undone.
data Options {
  undo_file: cli.File,           // the editor's undo file
  about: Text = "",              // show only passages that have all of these words
  document: cli.File?,           // the document as it is now, in plain text, to compare with
  min_letters: MinLetters = 80,  // leave out passages that lost fewer letters than this
}

Options is cli.Cli { undo_file as "UNDO-FILE" }

fn report_error(exit_code: u8, message: Str) -> u8 {
  io.report(exit_code, "lost-passages: {system.unquoted_line(message)}")
}

fn read_document(file: cli.File?) -> Text? { io.read_text((try file).path()) }

fn main() -> u8 {
  options = cli.read<Options>("lost-passages") catch e { return cli.report(e) }
  bytes = io.read(options.undo_file.path()) catch e { return report_error(2, "{e}") }
  file = undo_file.parse(bytes) catch _ { return report_error(2, "that isn't an undo file") }
  document = read_document(options.document) catch e { return report_error(2, "{e}") }
  rebuilt = history.rebuild(take file.edits)
  now = present.of(rebuilt, file.current, document)
  damage = Damage.of(rebuilt, file.stray_bytes, file.current is none)
  found = passages.recover(rebuilt, now, options.min_letters)
    .filter(passage => passage.mentions(options.about))
  io.with_stdout(add => add(report.write(rebuilt, now, damage, found, options.about))) catch e {
    return report_error(3, "the report is incomplete: {e}")
  }

  if damage.is_any() { 1 } else { 0 }
}

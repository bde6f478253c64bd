// The command: reads the files, and prints the report.
import cli
import io
import system
import ./undo_file

// Finds passages that were deleted from a document, or left on a branch that was undone.
data Options {
  undo_file: cli.File,  // the editor's undo file
}

Options is cli.Cli { undo_file as "UNDO-FILE" }

fn report_error(exit_code: u8, message: Str) -> u8 {
  io.report(exit_code, "lost-passages: {system.unquoted_line(message)}")
}

fn main() -> u8 {
  options = cli.read<Options>("lost-passages") catch e { return cli.report(e) }
  bytes = io.read(options.undo_file.path()) catch e { return report_error(2, "{e}") }
  file = undo_file.parse(bytes) catch _ { return report_error(2, "that isn't an undo file") }
  Console.print("Read {(file.edits.size - 1).with_noun("edit", "edits")}.")
  0
}

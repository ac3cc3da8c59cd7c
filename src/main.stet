import cli
import cores
import io
import terminal
import ./input/options { Options }
import ./output/report
import ./search/advice { Advice }

fn main() -> u8 {
  options = cli.read<Options>("open-sand", prints_help: false) catch e {
    if e.reason is not :help { return cli.report(e) }
    return print(e.help.map(line => "{line}\n").join(""))
  }

  (question, warnings) = options.read_question() catch e {
    return io.report(2, "open-sand: --sheet: {e}")
  }

  code = print(report.of(Advice(question, cores.count()), terminal.palette(:output)))
  if code != 0 { return code }
  for warning in warnings { Log.line("open-sand: --sheet: {warning}") }

  0
}

// Returns the exit code.
fn print(text: Str) -> u8 {
  io.with_stdout(add => add(text)) catch e {
    return io.report(1, "open-sand: output was lost: {e}")
  }

  0
}

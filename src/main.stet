// rebalance [FILE] [--seed N] [--naive]
//
// Reads a scenario, simulates it and prints the report.
import cli
import io
import system
import ./bucket { Bucket }
import ./failover
import ./parser
import ./planner
import ./report
import ./simulation

// Simulates load balancers that move buckets between servers without breaking connections.
data Options {
  file: cli.File?,  // the scenario, or else it's read from standard input
  seed: Int = 1,    // chooses the traffic and the network's faults
  naive: Bool,      // have servers reset the connections that they don't hold, for comparison
}

Options is cli.Cli { file as "FILE" }

// Every planned move begins where it's proved to have waited for its new owner's answer.
claim never uses Bucket.start_move except [planner.start_planned]

// So does every handover of a crashed server's bucket.
claim never uses Bucket.fail_over except [failover.make_ready_moves]

fn read_text(file: cli.File?) -> Text {
  var reader = io.reader_or_stdin(file?.path())
  reader.read_all().into_text()
    else fail parser.Invalid { line: none, message: "the scenario isn't UTF-8" }
}

fn complain(exit_code: u8, message: Str) -> u8 {
  io.report(exit_code, "rebalance: {system.unquoted_line(message)}")
}

fn main() -> u8 {
  options = cli.read<Options>("rebalance") catch e { return cli.report(e) }
  var scenario = parser.parse(read_text(options.file)) catch e {
    return complain(2, match e {
      io.Error(error) => "{error}"
      parser.Invalid(invalid) => if invalid.line is some(line) {
        "line {line}: {invalid.message}"
      } else {
        invalid.message
      }
    })
  }

  scenario.is_naive = options.naive
  finished = simulation.run(scenario, options.seed) catch e {
    return complain(2, "line {e.line}: {scenario.names[e.server]} has already left, at {e.left_at}")
  }

  io.with_stdout(add => add(report.write(finished))) catch e {
    return complain(3, "the report is incomplete: {e}")
  }

  if finished.outcome.count(:broken_by_move) > 0 { 1 } else { 0 }
}

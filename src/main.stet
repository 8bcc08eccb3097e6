// water-taxis [--exact] FILE
//
// Reads a description of a taxi stand, and compares its rules for calling a party forward.
import cli
import io
import json
import system
import ./advice { Advice }
import ./report
import ./search
import ./stand

// Works out how full shared water taxis leave, and who gets passed over, under each rule.
data Options {
  file: cli.FileOrDash,  // the parties, boats and rules, as JSON, or - for standard input
  exact: Bool,           // also print every figure as an exact fraction
}

Options is cli.Cli { file as "FILE" }

const exit_rejected: u8 = 1
const exit_unreadable: u8 = 2
const exit_output_lost: u8 = 3

fn report_error(exit_code: u8, message: Str) -> u8 {
  io.report(exit_code, "water-taxis: {system.unquoted_line(message)}")
}

fn main() -> u8 {
  // Only a stand that was read and accepted is solved, and the report is on that stand.
  claim before Advice.new(solved) {
    any stand.read(_) returned accepted { accepted == solved }
  }

  claim before report.write(given, _) {
    any Advice.new(_) returned made { made == given }
  }

  // Unless it was asked for help, it only exits with 0 if that report is all that was printed.
  claim if result == 0 {
    not cli.read returned _ or any report.write(_, _) returned text { io.printed() == text.bytes }
  }

  // A stand that's too large gets no part of a report.
  claim if Advice.new called and not Advice.new returned _ {
    result == 1 and io.printed() == "".bytes
  }

  options = cli.read<Options>("water-taxis") catch e { return cli.report(e) }
  taxi_stand = stand.read(io.reader_or_stdin(options.file.path()).read_all()) catch e {
    return match e {
      io.Error(error) => report_error(exit_unreadable, "{error}")
      json.Error(error) => report_error(exit_rejected, "{error}")
      stand.Problem(problem) => report_error(exit_rejected, problem.message())
    }
  }

  solution = Advice(taxi_stand) catch e {
    return match e {
      advice.TooLarge(refusal) => report_error(exit_rejected, refusal.message())
      search.TooLarge(refusal) => report_error(exit_rejected, refusal.message())
    }
  }

  text = report.write(solution, options.exact)
  io.with_stdout(print => print(text)) catch e {
    return report_error(exit_output_lost, "the output is incomplete: {e}")
  }

  0
}

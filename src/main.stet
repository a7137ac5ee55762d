// heirlooms divide FILE
// heirlooms statement FILE HEIR
//
// The command that drives the library. It's the only module that reads or prints anything.
import cli
import io
import system
import /heirlooms { Estate, divide, find_heir, statement_for, statement_text, summary }

// Divides an estate among its heirs, by their sealed valuations.
data Options { command: Command }

type Command =
  | divide(file: cli.File)                 // show the executor who gets what, and who pays what
  | statement(file: cli.File, heir: Text)  // show one heir's list and account

Options is cli.Cli { command as "COMMAND" }

// The ways that a run can fail. Each one holds the message for the user.
type Failure = refused(Text) | read_failed(Text) | write_failed(Text)

fn read_estate(file: cli.File) -> Estate {
  source = io.read(file.path()) catch e { fail Failure.read_failed("{e}") }
  heirlooms.read_estate(source) catch e { fail Failure.refused("{e}") }
}

fn run(command: Command) {
  // `statement` prints the named heir's own statement, and nothing else.
  claim if succeeds and command is :statement(file, name) {
    any read_estate(source) returned entered {
      source == file
        and find_heir(entered.heirs, name) is some(heir)
        and io.printed() == statement_text(statement_for(divide(entered), heir))
    }
  }

  output = match command {
    :divide(file) => summary(divide(read_estate(file)))
    :statement(file, name) => {
      entered = read_estate(file)
      heir = find_heir(entered.heirs, name) else fail Failure.refused("no heir is named \"{name}\"")
      statement_text(statement_for(divide(entered), heir))
    }
  }

  io.with_stdout(printer => printer(output)) catch e {
    fail Failure.write_failed("the output is incomplete: {e.text()}")
  }
}

// Prints the message on standard error, with any control characters escaped, and returns the code.
fn report_error(exit_code: u8, message: Str) -> u8 {
  io.report(exit_code, "heirlooms: {system.unquoted_line(message)}")
}

fn main() -> u8 {
  options = cli.read<Options>("heirlooms") catch e { return cli.report(e) }
  run(options.command) catch failure {
    return match failure {
      :refused(message) => report_error(1, message)
      :read_failed(message) => report_error(2, message)
      :write_failed(message) => report_error(3, message)
    }
  }

  0
}

import cli
import io
import system
import ./day_file
import ./mill
import ./planner
import ./report

// Plans the reuse of a dye house's rinse water, and prints the day's transfers and savings.
data Options {
  day: cli.FileOrDash,  // the day's baths and tanks as JSON, or - for standard input
  sheet: Text?,         // print just the lines of this machine or tank
}

Options is cli.Cli { day as "DAY", sheet as "--sheet NAME" }

fn read_source(file: cli.FileOrDash) -> List<u8> {
  var input = io.reader_or_stdin(file.path())
  input.read_all()
}

fn main() -> u8 {
  // Only a plan that has passed the audit is written up, and it's audited against the day as read.
  claim before report.report(audited) { mill.audit returned audited }
  claim before report.sheet(audited, _) { mill.audit returned audited }
  claim before mill.audit(checked, _) { day_file.parse returned checked }

  // A run that plans a day and succeeds has printed that write-up, whole, and nothing else.
  claim result != 0
    or not day_file.parse called
    or (any report.report(_) returned text { io.printed() == text.bytes })
    or (any report.sheet(_, _) returned text { io.printed() == text.bytes })

  options = cli.read<Options>("rinse") catch e { return cli.report(e) }
  source = read_source(options.day) catch e { return io.report(2, "rinse: {e}") }
  day = day_file.parse(source) catch e {
    return io.report(1, "rinse: {system.unquoted_line(e.message)}")
  }

  equipment = if options.sheet is some(name) { day_file.find_equipment(day, name) } else { none }
  if options.sheet is some(name) and equipment is none {
    return io.report(2, "rinse: --sheet: the day has no machine or tank named {name}")
  }

  audited = mill.audit(day, planner.plan(day)) catch violation {
    panic("the planner broke a rule: {violation}")
  }

  write_up = if equipment is some(one) {
    report.sheet(audited, one)
  } else {
    report.report(audited)
  }

  io.with_stdout(add => add(write_up)) catch e {
    return io.report(3, "rinse: the instructions are incomplete: {e}")
  }

  0
}

// grantfx: reads a grant's file, settles or forecasts it with the library, and prints the result.
import cli
import io
import json
import system
import time { Date }
import ./display
import ./forecasting
import ./grants { Grant }
import ./problems { Problem }
import ./settlement

// Settles a grant at the exchange rates that were really obtained.
data Options {
  as_of: Date?,   // leave out all that's dated after this day, but keep every plan
  is_json: Bool,  // print JSON, for another program
  command: Command,
}

type Command =
  | settle(file: cli.File)  // show consent, transfers, gains, losses, reports and balances
  | expenses(file: cli.File)  // list each expense's real cost
  | trace(file: cli.File, id: Text)  // follow an expense or a conversion back to the installments
  | forecast(file: cli.File)  // show which lines the plans will need consent for, and when to ask

data UnknownId { id: Text }

Options is cli.Cli {
  as_of as "--as-of DATE", is_json as "--json", command as "COMMAND"
}

fn read_grant(file: cli.File, as_of: Date?) -> Grant {
  grant = Grant.from_json(io.read_text(file.path()))
  if as_of is some(day) { grant.as_of(day) } else { grant }
}

fn read_settlement(file: cli.File, as_of: Date?) -> settlement.Settlement {
  settlement.settle(read_grant(file, as_of))
}

fn output(options: Options) -> Text {
  match options.command {
    :settle(file) if options.is_json => json.encode(read_settlement(file, options.as_of)) + "\n"
    :settle(file) => {
      grant = read_grant(file, options.as_of)
      display.summary(settlement.settle(grant), grant.consents)
    }
    :expenses(file) => {
      expenses = read_settlement(file, options.as_of).expenses
      if options.is_json { json.encode(expenses) + "\n" } else { display.expenses(expenses) }
    }
    :trace(file, id) => {
      trail = read_settlement(file, options.as_of).trace(id) else fail UnknownId { id }
      if options.is_json { json.encode(trail) + "\n" } else { display.trail(trail) }
    }
    :forecast(file) => {
      grant = read_grant(file, options.as_of)
      (ahead, today) = forecasting.with_today(grant)
      if options.is_json {
        json.encode(ahead) + "\n"
      } else {
        display.forecast(ahead, today, grant.consents)
      }
    }
  }
}

fn report_error(exit_code: u8, message: Str) -> u8 {
  io.report(exit_code, "grantfx: {system.unquoted_line(message)}")
}

fn main() -> u8 {
  options = cli.read<Options>("grantfx") catch e { return cli.report(e) }
  text = output(options) catch e {
    return match e {
      Problem(problem) => report_error(1, "{problem}")
      UnknownId(unknown) => report_error(1, "there's no expense or conversion {unknown.id}")
      io.Error(failure) => report_error(2, "{failure}")
    }
  }

  io.with_stdout(add => add(text)) catch e {
    return report_error(3, "the output is incomplete: {e}")
  }

  0
}

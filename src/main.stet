// grantfx: reads a grant's file, settles or forecasts it with the library, and prints the result.
import cli
import io
import json { Json }
import system
import time { Date }
import ./display
import ./forecasting
import ./grants { Grant }
import ./problems { Problem }
import ./settlement { Settlement }

// Settles a grant at the exchange rates that were really obtained.
data Options {
  as_of: Date?,   // leave out all that's dated after this day, but keep every plan
  is_json: Bool,  // print JSON, for another program
  command: Command,
}

type Command =
  | settle(file: cli.File)  // show consent, transfers, gains, losses, reports and balances
  | expenses(file: cli.File)  // list each expense's real cost
  | trace(file: cli.File, id: Text)  // follow an expense or a conversion back to the installments
  | forecast(file: cli.File)  // show which lines the plans will need consent for, and when to ask

data UnknownId { id: Text }

Options is cli.Cli {
  as_of as "--as-of DATE", is_json as "--json", command as "COMMAND"
}

fn Command.file(self) -> cli.File {
  match self {
    :settle(file) | :expenses(file) | :trace(file, _) | :forecast(file) => file
  }
}

fn read_grant(file: cli.File, as_of: Date?) -> Grant {
  grant = Grant.from_json(io.read_text(file.path()))
  if as_of is some(day) { grant.as_of(day) } else { grant }
}

// This frees the grant before any output is made, which saves 240 MB with a million expenses.
fn settle_and_drop(take grant: Grant) -> Settlement { settlement.settle(grant) }

fn json_line<T: Json>(answer: T) -> Text {
  var text = json.encode(answer)
  text.push('\n')
  text
}

// No command starts a forecast from any settlement but that grant's own.
claim before forecasting.forecast_from(grant, today) {
  any settlement.settle(settled_grant) returned settled {
    identical(settled_grant, grant) and identical(settled, today)
  }
}

// Whether the text is the library's forecast of this grant, in JSON or else printed with the
// grant's own settlement and consents.
spec fn is_forecast_of(text: Str, grant: Grant, is_json: Bool) -> Bool {
  forecasting.forecast(grant) returns ahead
    and settlement.settle(grant) returns today
    and if is_json {
      text == json_line(ahead)
    } else {
      text == display.forecast(ahead, today.consent, grant.consents)
    }
}

fn output(options: Options) -> Text {
  // The command's forecast is the library's, of the grant that was asked for. So the claims on
  // `forecasting.forecast` hold of it too.
  claim if succeeds and options.command is :forecast(_) {
    any read_grant(file, as_of) returned grant {
      identical(file, options.command.file())
        and as_of == options.as_of
        and is_forecast_of(result, grant, options.is_json)
    }
  }

  grant = read_grant(options.command.file(), options.as_of)
  match options.command {
    :settle(_) => {
      // The summary lists all the grant's consents, so only JSON can let the grant go.
      if options.is_json {
        json_line(settle_and_drop(grant))
      } else {
        display.summary(settlement.settle(grant), grant.consents)
      }
    }
    :expenses(_) => {
      expenses = settle_and_drop(grant).expenses
      if options.is_json { json_line(expenses) } else { display.expenses(expenses) }
    }
    :trace(_, id) => {
      trail = settle_and_drop(grant).trace(id) else fail UnknownId { id }
      if options.is_json { json_line(trail) } else { display.trail(trail) }
    }
    :forecast(_) => {
      today = settlement.settle(grant)
      ahead = forecasting.forecast_from(grant, today)
      if options.is_json {
        json_line(ahead)
      } else {
        display.forecast(ahead, today.consent, grant.consents)
      }
    }
  }
}

fn report_error(exit_code: u8, message: Str) -> u8 {
  io.report(exit_code, "grantfx: {system.unquoted_line(message)}")
}

fn main() -> u8 {
  options = cli.read<Options>("grantfx") catch e { return cli.report(e) }
  text = output(options) catch e {
    return match e {
      Problem(problem) => report_error(1, "{problem}")
      UnknownId(unknown) => report_error(1, "there's no expense or conversion {unknown.id}")
      io.Error(failure) => report_error(2, "{failure}")
    }
  }

  io.with_stdout(add => add(text)) catch e {
    return report_error(3, "the output is incomplete: {e}")
  }

  0
}

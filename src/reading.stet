// Reads a grant from JSON, by the same rules for every caller, and writes one.
part of grants

// Every JSON reader goes through `from_json`, even for a grant inside a caller's own type. Leaving
// this line out wouldn't stop that one, which would then get a reader that skips unknown fields.
pub Grant is Json {
  fn put_to(self, edit out: json.Out, _: format.Levels) {
    out.put_json(text => json.encode_to(@to_fields(), edit text))
  }

  fn get_from<I: format.Reader of json.In>(edit input: I, _: format.Levels) -> Grant? {
    source = try input.json(text => Text(text))
    grant: Grant? = Grant.from_json(source) catch _ { none }
    input.read_or_unfit(grant, "must be a grant, and Grant.from_json says why it isn't")
  }
}

// Only the text shows how many decimals an amount was written with.
pub Grant is format.AsWritten

// A field that isn't known is refused, since a misspelled limit would otherwise be no limit.
pub fn Grant.from_json(source: Str) -> Grant fails Problem {
  decode(source) catch e {
    // The error's own text is meant for logs, and hides which currency or line it's about.
    var place: Text = if e.path.is_empty() { "the file" } else { e.path }
    if e.offset is some(offset) { place += ", line {scan.position(source, offset).line}" }
    fail Problem.unreadable("{place}: {e.reason}")
  }
}

// A Decimal reads 25.000 as 25, but its writer probably meant 25,000. So euros are also checked as
// they were written, by the rule that Money.read has for other amounts.
fn decode(source: Str) -> Grant {
  grant = json.decode_strict<Fields>(source).to_grant()
  file = json.parse(source)
  for part in ["budgets", "limits", "installments", "consents"] { check_amounts_in(file.at(part)) }
  for report in file.at("reports").as_list() else json.no_items {
    for line in report.at("lines").as_object() else json.no_members { check_decimals(line.value) }
  }

  grant
}

// Checks each field that's named "amount", however deep it is.
fn check_amounts_in(node: json.Node) {
  check_decimals(node.at("amount"))
  for item in node.as_list() else json.no_items { check_amounts_in(item) }
  for member in node.as_object() else json.no_members { check_amounts_in(member.value) }
}

fn check_decimals(euros: json.Node) {
  (:number(written) | :text(written)) = euros.value() else return
  if decimal.read_entered(written, Euros.places) is none {
    fail euros.error("must have at most 2 digits after the point")
  }
}

// A Grant's fields, with the standard reader and writer that its own are built on.
data Fields is Json {
  name: Text,
  budgets: List<Budget>,
  limits: Limits,
  installments: List<Installment> = [],
  conversions: List<Conversion> = [],
  expenses: List<Expense> = [],
  reports: List<Report> = [],
  plans: List<Plan> = [],
  quotes: List<Quote> = [],
  consents: List<Consent> = [],
}

// Both patterns name every field, so one that's added to only one of the types doesn't compile.
fn Grant.to_fields(self) -> Fields {
  Grant {
    name,
    budgets,
    limits,
    installments,
    conversions,
    expenses,
    reports,
    plans,
    quotes,
    consents,
  } = self

  Fields {
    name,
    budgets,
    limits,
    installments,
    conversions,
    expenses,
    reports,
    plans,
    quotes,
    consents,
  }
}

fn Fields.to_grant(take self) -> Grant {
  Fields {
    name,
    budgets,
    limits,
    installments,
    conversions,
    expenses,
    reports,
    plans,
    quotes,
    consents,
  } = take self

  Grant {
    name,
    budgets,
    limits,
    installments,
    conversions,
    expenses,
    reports,
    plans,
    quotes,
    consents,
  }
}

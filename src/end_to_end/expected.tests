// What the end-to-end tests expect the program to print, mail and record.
import server/scenarios { CommandResult }
import ./depot { morning, time_at }

// A `fault` line of a definition file. The defaults are those of `coolant_only`.
pub data Limit {
  signal: Text = "coolant",
  condition: Text = "above 105",
  unit: Text? = "C",
  duration: Text = "25s",
}

// `first` and `last` are seconds after `from`.
pub data Fault {
  vehicle: Text,
  first: Int,
  last: Int,
  peak: F64,
  from: Text,
  limit: Limit,
  is_update: Bool,
}

pub fn Fault.new(
  vehicle: Str,
  first: Int,
  last: Int,
  peak: F64,
  from: Str = morning,
  limit: Limit = Limit {},
  is_update: Bool = false,
) -> Fault {
  Fault { vehicle, first, last, peak, from, limit, is_update }
}

fn Fault.mechanic(self) -> Text {
  if @vehicle == "T2" { "bo@a.test" } else { "ann@a.test" }
}

fn Fault.in_mail(self) -> Text {
  Limit { signal, condition, unit, duration } = @limit
  suffix = if unit is some(name) { " {name}" } else { "" }
  mark = if @is_update { " [update]" } else { "" }
  """
    - {signal} was {condition}{suffix} for {@last - @first}s ({duration} allowed){mark}
        first: {time_at(@first, @from)}
        last:  {time_at(@last, @from)}
        peak:  {@peak}{suffix}

    """
}

// The lines of a sent file that has these faults.
pub fn sent_lines(faults: [Fault]) -> Text {
  var lines = ""
  for fault in faults {
    Fault { vehicle, first, last, peak, from, limit, .. } = fault
    lines.add("{vehicle} {fault.mechanic()} {limit.signal} {time_at(first, from)} ")
    lines.add("{time_at(last, from)} {peak} {limit.condition} for {limit.duration}\n")
  }

  lines
}

// The text of one mail that has these faults, in this order.
pub fn body_of(faults: [Fault]) -> Text {
  faults
    .group_by(fault => fault.vehicle)
    .map((vehicle, own) => "{vehicle}\n{own.map(fault => fault.in_mail()).join("")}")
    .join("\n")
}

// What `preview` prints if there are just these faults, in this order.
pub fn preview_of(faults: [Fault]) -> CommandResult {
  var stdout = ""
  for mechanic, own in faults.group_by(fault => fault.mechanic()) {
    vehicles = Set.of(own.map(fault => fault.vehicle)).keys()
    which = if vehicles is [only] { only } else { "{vehicles.size} vehicles" }
    subject = "{own.size} sustained {if own.size == 1 { "fault" } else { "faults" }} on {which}"
    stdout.add("To: {mechanic}\nSubject: {subject}\n\n{body_of(own)}\n")
  }

  CommandResult { stdout }
}

// The faults of `mixed_depot`.
pub const overheated_fault = Fault("T1", 0, 20, 112, limit: Limit { unit: "°C", duration: "15s" })

pub const drained_fault = Fault("T2", 0, 10, -102.5, limit: Limit {
  signal: "current",
  condition: "outside -50 to 50",
  unit: none,
  duration: "5s",
})

// What `nightly` prints and records for each mechanic of `nightly_depot`.
pub const mailed_ann = "Mailed ann@a.test: 2 sustained faults on 2 vehicles\n"
pub const mailed_bo = "Mailed bo@a.test: 1 sustained fault on T2\n"

pub fn lines_for_ann() -> Text {
  sent_lines([Fault("T1", 0, 30, 115), Fault("T3", 0, 30, 115)])
}

pub fn lines_for_bo() -> Text { sent_lines([Fault("T2", 0, 30, 115)]) }

pub const no_faults = "No sustained faults, so there is nothing to mail.\n"
pub const no_new_faults = "No new sustained faults, so there is nothing to mail.\n"

pub fn nothing_since(start: Str, faults: Str = "sustained faults") -> Text {
  "No {faults} since {start}, so there is nothing to mail.\n"
}

pub fn refused(message: Str) -> CommandResult {
  CommandResult { exit_code: 2, stderr: "faultmail: {message}\n" }
}

// What is said of a log named `cut` whose third line was cut short.
pub const cut_off_problem = "faultmail: cut:3: expected a timestamp, a frame id and a payload\n"

pub fn unchecked(signal: Str, vehicles: Str) -> Text {
  "faultmail: warning: signal {signal} wasn't checked on {vehicles}\n"
}

pub fn frame_not_logged(signal: Str) -> Text {
  "faultmail: warning: signal {signal} wasn't checked, since no log has its frame\n"
}

pub fn dropped_out(vehicles: Str) -> Text {
  "faultmail: warning: signal coolant dropped out on {vehicles}\n"
}

pub fn no_records(start: Str, vehicles: Str) -> Text {
  "faultmail: warning: no records since {start} from {vehicles}\n"
}

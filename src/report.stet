// Lays out old and corrected charges side by side, and lists what a clerk has to look at.
import printf
import unicode
import ./notes { notes_on }
import ./periods { date_of }
import ./rates { Money, TooMuchMoney, change }
import ./review { Doubt, Hold }
import ./statement { Bill, RebilledRun }
import ./write_offs { WriteOff }

const headings: List<List<Text>> = [
  ["", "", "", "", "Old", "Old", "Corrected", "Corrected", "Corrected"],
  [
    "First day", "Last day", "Reading", "Kind", "units", "charge", "reading", "units", "charge",
    "Change", "Notes",
  ],
]

const alignments: List<unicode.Align> = [
  :left,
  :left,
  :right,
  :left,
  :right,
  :right,
  :right,
  :right,
  :right,
  :right,
]

fn signed(amount: Money) -> Text {
  if amount > 0 { "+{amount}" } else { "{amount}" }
}

fn bill_row(bill: Bill) -> List<Text> {
  used = bill.used
  as_billed: List<Text> = [
    "{date_of(used.period.start)}",
    "{date_of(used.period.end - 1)}",
    "{used.reading.value}",
    "{used.reading.kind.name}",
    "{used.billed_units()}",
    "{bill.old_charge}",
  ]

  correction: List<Text> = match bill.outcome {
    :held => ["-", "-", "-", "-", "HELD"]
    :awaiting_reading => ["-", "-", "-", "-", "awaiting a real reading"]
    :corrected(charge) => [
      "{used.corrected_value()}",
      "{used.corrected_units()}",
      "{charge}",
      signed(change(bill.old_charge, charge)),
      notes_on(used, bill.vacant_days).map(note => note.text()).join("; "),
    ]
  }

  as_billed + correction
}

// These cover only the corrected bills, so that the old and the new can be compared.
type Totals {
  bills: Int = 0,
  old_units: i128 = 0,
  old_charge: Money = 0,
  units: i128 = 0,
  charge: Money = 0,
}

fn Totals.add(edit self, bill: Bill) {
  :corrected(charge) = bill.outcome else return
  @bills += 1
  @old_units += bill.used.billed_units()
  @old_charge = @old_charge.checked_add(bill.old_charge) else fail TooMuchMoney {}
  @units += bill.used.corrected_units()
  @charge = @charge.checked_add(charge) else fail TooMuchMoney {}
}

spec fn sum_corrected(runs: [RebilledRun], figure: fn(Bill, Money) -> Int) -> Int {
  runs.sum(run => run.bills.sum(bill => if bill.outcome is :corrected(charge) {
    figure(bill, charge)
  } else {
    0
  }))
}

fn Totals.of(runs: [RebilledRun]) -> Totals {
  claim if succeeds {
    result.bills == sum_corrected(runs, (_, _) => 1)
      and result.old_units == sum_corrected(runs, (bill, _) => max(bill.used.net_old_units(), 0))
      and result.old_charge.units == sum_corrected(runs, (bill, _) => bill.old_charge.units)
      and result.units == sum_corrected(runs, (bill, _) => bill.used.exact_units())
      and result.charge.units == sum_corrected(runs, (_, charge) => charge.units)
  }

  var totals = Totals {}
  for run in runs {
    for bill in run.bills { totals.add(bill) }
  }

  totals
}

fn Totals.row(self) -> List<Text> {
  net = signed(change(@old_charge, @charge))
  [
    "Rebilled",
    @bills.with_noun("bill", "bills"),
    "",
    "",
    "{@old_units}",
    "{@old_charge}",
    "",
    "{@units}",
    "{@charge}",
    net,
  ]
}

fn write_off_line(late: WriteOff) -> Text {
  label = if late.customer_at_fault { "Not written off, customer at fault" } else { "Written off" }
  "{label}: {late.amount} for {date_of(late.period.start)} to {date_of(late.period.end - 1)}\n"
}

fn Totals.verdict(self, late: [WriteOff]) -> Text {
  claim if succeeds {
    owed = @charge.units - @old_charge.units - late.sum(each => each.written_off().units)
    if owed == 0 {
      result == "No adjustment."
    } else if owed > 0 {
      result == "Further charge to the customer: {Money.units(owed)}"
    } else {
      result == "Credit to the customer: {Money.units(-owed)}"
    }
  }

  var net = change(@old_charge, @charge)
  for each in late {
    net = net.checked_sub(each.written_off()) else fail TooMuchMoney {}
  }

  if net > 0 { return "Further charge to the customer: {net}" }
  if net < 0 { return "Credit to the customer: {change(net, 0)}" }
  "No adjustment."
}

table complaint(doubt: Doubt) -> Str {
  :backwards                => "is lower than a rollover can explain"
  :too_high                 => "means more than max_daily_units"
  :too_low                  => "means less than min_daily_units"
  :turns_unclear            => "could hide a whole turn of the dial"
  :back_past_zero           => "could be a small step back past zero"
  :wild_estimate            => "is too far off to work out the old charges from"
  :wild_new_meter           => "is too far off to bill the new meter from"
  :fits_old_meter           => "could be an estimate of the old meter"
  :fits_old_meter_once_read => "could be an estimate of the old meter"
  :follows_held             => "can't be billed until an earlier hold is settled"
  :step_back                => "could be a step back"
  :overloaded               => "means too much for the occupied days"
}

fn hold_line(hold: Hold) -> Text {
  "- {hold.reading} {complaint(hold.doubt)}\n  (measured from {hold.since})\n"
}

pub fn render(name: Str, runs: [RebilledRun], late: [WriteOff]) -> Text {
  totals = Totals.of(runs)
  var rows = copy headings, held = ""
  for run in runs {
    for bill in run.bills { rows.push(bill_row(bill)) }
    for hold in run.holds { held.add(hold_line(hold)) }
  }

  rows.push(totals.row())
  var text = "Account {printf.replace_control_chars(name)}\n\n"
  text.add("{unicode.format_table(rows, alignments)}\n")
  for each in late {
    if each.amount > 0 { text.add(write_off_line(each)) }
  }

  text.add("{totals.verdict(late)}\n")
  if not held.is_empty() { text.add("\nHeld for a clerk:\n{held}") }
  text
}

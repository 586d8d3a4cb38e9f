// The notes beside a corrected bill, which explain its figures.
import ./meter { Reading }
import ./periods { date_of }
import ./shares { Units }
import ./usage { Usage }

pub type Note =
  | vacant(days: Size)
  | rolled_over
  | overestimated(Units)
  | underestimated(Units)
  | meter_replaced(final: Reading)
  | still_estimated(Units)

pub fn notes_on(used: Usage, vacant_days: Size) -> List<Note> {
  var notes = List<Note>()
  if vacant_days > 0 { notes.push(:vacant(vacant_days)) }
  for leg in used.legs {
    if leg.rolls_over { notes.push(:rolled_over) }
    if leg.estimate_error > 0 { notes.push(:overestimated(leg.estimate_error)) }
    if leg.estimate_error < 0 { notes.push(:underestimated(-leg.estimate_error)) }
    if leg.reading.kind == :removed { notes.push(:meter_replaced(leg.reading)) }
    if not leg.is_measured and leg.units > 0 { notes.push(:still_estimated(leg.units)) }
  }

  notes
}

pub fn Note.text(self) -> Text {
  match self {
    :vacant(days) => "vacant for {counted(days, "day")}"
    :rolled_over => "dial rolled over"
    :overestimated(units) => "last estimate was {units} too high"
    :underestimated(units) => "last estimate was {units} too low"
    :meter_replaced(final) => "meter replaced on {date_of(final.day)} at {final.value}"
    :still_estimated(units) => "{counted(units, "unit")} still estimated"
  }
}

// Numbers in the notes have no commas, which `with_noun` would add.
fn counted(count: Int, noun: Str) -> Text {
  if count == 1 { "1 {noun}" } else { "{count} {noun}s" }
}

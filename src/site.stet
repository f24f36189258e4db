// A pit or a plant, and the roster that says which shifts it works. A shift can only be known to be
// missing because the roster has it.
import json { Json }
import ./days { Day }

pub const max_shifts_a_day = 24
pub type ShiftCount = Int where 0 <= it <= max_shifts_a_day

// A night shift belongs to the production day that it starts on. A day's shifts count from 1.
pub data Shift { day: Day, number: Int }

// Shift 0 is a survey, at which stocks are read on a day that isn't worked.
pub fn survey_on(day: Day) -> Shift { Shift { day, number: 0 } }
pub fn Shift.is_survey(self) -> Bool { @number == 0 }

// For claims: a day's shift by its position, from 0.
pub spec fn shift_at(day: Day, at: Int) -> Shift {
  Shift { day, number: ShiftCount.of(at + 1) else 0 }
}

// From this day until the next stretch, the site works this many shifts a day. 0 is a shutdown.
pub data Stretch { from: Day, shifts: ShiftCount }

pub type Roster = List<Stretch>
  where it.size <= 2_000 and is_in_order(it), "must be up to 2,000 stretches, in order of date"

pub type SiteKind = pit | plant
pub data Site { kind: SiteKind, roster: Roster }
pub Site is Json

fn is_in_order(roster: [Stretch]) -> Bool {
  every at in 1..roster.size { roster[at - 1].from.number < roster[at].from.number }
}

// How many stretches have begun by this day.
fn Site.begun_by(self, day: Day) -> Size {
  claim result <= @roster.size
  claim every at in 0..@roster.size { (at < result) == (@roster[at].from.number <= day.number) }

  @roster.partition_point(stretch => stretch.from.number <= day.number)
}

pub fn Site.shifts_on(self, day: Day) -> ShiftCount {
  // It's what the latest stretch that has begun says, and 0 before the first.
  claim if every stretch in @roster { day.number < stretch.from.number } { result == 0 }
  claim every at, stretch in @roster {
    if stretch.from.number <= day.number
        and (at + 1 == @roster.size or day.number < @roster[at + 1].from.number) {
      result == stretch.shifts
    }
  }

  begun = @begun_by(day)
  if begun == 0 { 0 } else { @roster[begun - 1].shifts }
}

pub fn Site.works(self, shift: Shift) -> Bool { 1 <= shift.number <= @shifts_on(shift.day) }

// Each day of a shutdown has a survey, but not the days before the roster begins.
pub fn Site.has_survey(self, day: Day) -> Bool {
  claim result
    == (@shifts_on(day) == 0 and any stretch in @roster { stretch.from.number <= day.number })

  begun = @begun_by(day)
  begun > 0 and @roster[begun - 1].shifts == 0
}

// Whether values can be entered for this shift.
pub fn Site.has_sheet(self, shift: Shift) -> Bool {
  if shift.is_survey() { @has_survey(shift.day) } else { @works(shift) }
}

// The last shift that's worked by the end of this day, which in a shutdown is on an earlier one.
pub fn Site.closing_shift(self, day: Day) -> Shift? {
  claim if result is some(shift) { @works(shift) and shift.day.number <= day.number }
  claim every other: Shift {
    if @works(other) and other.day.number <= day.number {
      result is some(shift) and (other.day.number, other.number) <= (shift.day.number, shift.number)
    }
  }

  begun = @begun_by(day)
  at = try @roster[..begun].find_last_where(stretch => stretch.shifts > 0)
  last_day = if at + 1 < begun { @roster[at + 1].from.plus(-1) } else { day }
  Shift { day: last_day, number: @roster[at].shifts }
}

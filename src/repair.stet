// The work that a segment needs before a chair fits it.
must not panic

import ./passage { ChairWidth, Clearance, Passage, Width }

pub const max_cost = 1_000_000_000
pub type Cost = Int where 1 <= it <= max_cost

pub data Work { ramp: Bool, widen: Bool, survey: Bool }

pub const all_work = Work { ramp: true, widen: true, survey: true }

// Adds up the `--work`s. With none, every kind is allowed.
pub fn Work.allowed_by(given: [Work]) -> Work {
  if given.is_empty() { return all_work }
  Work {
    ramp: given.any(work => work.ramp),
    widen: given.any(work => work.widen),
    survey: given.any(work => work.survey),
  }
}

// Whether this has every kind of work that's needed.
pub fn Work.covers(self, needed: Work) -> Bool {
  (@ramp or not needed.ramp) and (@widen or not needed.widen) and (@survey or not needed.survey)
}

pub Work is Shown {
  fn text(self) -> Text {
    var kinds = List<Str>()
    if @ramp { kinds.push("ramp") }
    if @widen { kinds.push("widen") }
    if @survey { kinds.push("survey") }
    kinds.join("+")
  }
}

pub Work is FromText {
  misfit = "has to be one or more of ramp, widen and survey, joined by +"

  fn read(text: Str) -> Work? {
    var work = Work { ramp: false, widen: false, survey: false }
    for kind in text.split('+') {
      match kind {
        "ramp" => work.ramp = true
        "widen" => work.widen = true
        "survey" => work.survey = true
        else => return none
      }
    }

    work
  }
}

// A segment that a plan may include. `from` and `to` are the regions that its work would join.
pub data Repair { id: Text, from: u32, to: u32, work: Work, cost: Cost }

// Part of rule 9: none of these repairs has a kind of work that isn't allowed.
pub spec fn keep_to(repairs: [Repair], allowed: Work) -> Bool {
  every repair in repairs {
    (if repair.work.ramp { allowed.ramp })
      and (if repair.work.widen { allowed.widen })
      and (if repair.work.survey { allowed.survey })
  }
}

// What a plan can do about a segment.
pub type Need = nothing | repair(Work, Cost) | never_planned

// Each optional is none if the survey left it blank.
pub fn Need.of(width: Width?, step_count: Size?, cost: Cost?, chair: ChairWidth) -> Need {
  // A plan and `cut-off` agree about which segments the chair fits.
  claim (result is :nothing) == Passage.limited(Clearance.of(width, step_count), 0).fits(chair)
  claim (result is :never_planned) == (result is not :nothing and cost is none)
  claim if result is :repair(work, price) {
    cost == price
      and work.ramp == (step_count is some(count) and count > 0)
      and work.widen == (width is some(measured) and measured < chair)
      and work.survey == (width is none or step_count is none)
  }

  work = Work {
    ramp: step_count is some(count) and count > 0,
    widen: width is some(measured) and measured < chair,
    survey: width is none or step_count is none,
  }

  if not (work.ramp or work.widen or work.survey) { return :nothing }
  :repair(work, cost else return :never_planned)
}

test "all the work that applies is given, in order" {
  for (width, step_count, expected) in [
    (some(915), some(2), "ramp"),
    (914, 0, "widen"),
    (none, 0, "survey"),
    (915, none, "survey"),
    (none, none, "survey"),
    (0, 2, "ramp+widen"),
    (none, 2, "ramp+survey"),
    (914, none, "widen+survey"),
  ] {
    expect Need.of(width, step_count, 7, 915) is :repair(work, 7) and work.text() == expected
    expect Need.of(width, step_count, none, 915) is :never_planned
  }
}

test "a segment that the chair just fits needs nothing, whatever its cost" {
  expect Need.of(915, 0, each(none, some(7)), 915) is :nothing
}

test "any kinds of work are read back from their text" {
  work = Work { ramp: each(false, true), widen: each(false, true), survey: each(false, true) }
  if work.ramp or work.widen or work.survey { expect Work.read(work.text()) == work }
}

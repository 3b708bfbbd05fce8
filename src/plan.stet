// Plans which sidewalks to fix first.
import ./agenda { Agenda }
import ./repair { Repair }
import ./search { Tuning }
import ./sidewalks { Sidewalks }
import ./town { Town }

pub type Budget = Int where it >= 0

pub data Line {
  step: Int,
  place: u32,
  repair: Repair,
  spent: Int,
  reconnected: Int,
  still_cut_off: Size,
}

pub data Plan { cut_off_today: Size, lines: List<Line> }

spec fn has_running_totals(lines: [Line]) -> Bool {
  every k, line in lines {
    line.spent == line.repair.cost + if k == 0 { 0 } else { lines[k - 1].spent }
  }
}

pub fn Plan.make(
  sidewalks: Sidewalks,
  take town: Town,
  budget: Budget?,
  tuning: Tuning = Tuning {},
) -> Plan {
  // Rule 8: the work never costs more than the budget.
  claim if budget is some(most) { result.lines.sum(line => line.repair.cost) <= most }
  claim has_running_totals(result.lines)

  // So no line has work that isn't allowed (rule 9), since the sidewalks have no such repair.
  claim every line in result.lines { sidewalks.repairs.has(line.repair) }

  cut_off_today = town.cut_off_count
  var agenda = Agenda(town, sidewalks.region_count, tuning)
  var lines = List<Line>(), step = 0, spent = 0
  limit = budget else Int.max_value()
  while agenda.next_job(edit town, sidewalks.repairs, limit - spent) is some(job) {
    invariant spent == lines.sum(line => line.repair.cost) and spent <= limit
    invariant has_running_totals(lines) and spent == (lines.last()?.spent else 0)

    step += 1
    spec spent_before = spent
    for k, repair in job.repairs {
      invariant spent == spent_before + job.repairs[..k].sum(each => each.cost)
      invariant spent == lines.sum(line => line.repair.cost)
      invariant has_running_totals(lines) and spent == (lines.last()?.spent else 0)

      before = town.cut_off_count
      agenda.carry_out(edit town, repair)
      spent += repair.cost
      lines.push(Line {
        step,
        place: job.place,
        repair,
        spent,
        reconnected: before - town.cut_off_count,
        still_cut_off: town.cut_off_count,
      })
    }
  }

  Plan { cut_off_today, lines }
}

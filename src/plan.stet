// Puts the steps together, from a survey and a heading to its dives and what they'd see.
import ./audit
import ./coverage { Coverage }
import ./dives { Planner, Schedule }
import ./layout
import ./passes { Pass }
import ./resume { Progress }
import ./routes { Router }
import ./survey { Survey }

pub type Plan {
  pub readonly heading: F64,
  pub readonly passes: List<Pass>,
  pub readonly schedule: Schedule,
  pub readonly coverage: Coverage,
  pub readonly is_finished: Bool,  // The heading had passes, and flown stretches have left none.
}

pub fn Plan.joules(self) -> Int { @schedule.dives.sum(dive => dive.joules()) }

// Every dive has its lead-ins and fits the battery, and each pass is in exactly one dive or is
// listed as uncovered.
pub spec fn Plan.is_sound(self, survey: Survey) -> Bool {
  (every dive in @schedule.dives {
    dive.is_priced(survey.vehicle)
      and dive.fits(survey.battery.usable_joules())
      and dive.has_lead_ins(survey.lead_in)
  })
    and every pass: Int {
      dives.times_assigned(@schedule.dives, @schedule.uncovered, pass)
        == if 0 <= pass < @passes.size { 1 } else { 0 }
    }
}

fn left_to_fly(router: Router, take fresh: List<Pass>, progress: Progress?) -> List<Pass> {
  proved require every pass in fresh { pass.suits(router.survey) }
  claim every pass in result { pass.suits(router.survey) }
  claim if progress is none { identical(result, old fresh) }

  so_far = progress else return fresh
  fresh.flat_map(pass => passes.trimmed(router, pass, so_far.pieces(router.survey, pass.line)))
}

pub fn for_heading(router: Router, heading: F64, progress: Progress? = none) -> Plan {
  claim result.is_sound(router.survey)
  claim if result.is_finished { progress is not none and result.passes.is_empty() }
  claim every dive in result.schedule.dives {
    audit.fault(router.survey, result.passes, dive) is none
  }

  survey = router.survey
  fresh = passes.of_lines(router, layout.lay_out(survey, heading))
  had_passes = not fresh.is_empty()
  found = left_to_fly(router, fresh, progress)
  usable_joules = survey.battery.usable_joules()
  schedule = Planner { passes: found, router, usable_joules }.schedule()
  for dive in schedule.dives {
    if audit.fault(survey, found, dive) is some(fault) { panic("a planned dive {fault.message}") }
  }

  // A lead-in sees nothing.
  lines = schedule.dives.flat_map(dive => dive.visits.map(visit => visit.run.line))
  measured = match progress {
    some(so_far) => so_far.coverage(survey, lines)
    none => coverage.measure(survey, heading, lines)
  }

  Plan {
    heading,
    passes: found,
    schedule,
    coverage: measured,
    is_finished: had_passes and found.is_empty(),
  }
}

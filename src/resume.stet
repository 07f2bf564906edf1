// What's left of a survey after the stretches that have been flown.
import ./coverage { Coverage, Gap }
import ./ground
import ./legs { Leg }
import ./patches { Patchwork }
import ./sight
import ./survey { Survey }

// `seen` is the square meters of ground that the stretches have seen, and `unflown` is the rest.
pub data Progress { ground: F64, seen: F64, unflown: Patchwork }

// Returns none for a fresh survey.
pub fn progress(survey: Survey) -> Progress? {
  claim (result is none) == survey.flown.is_empty()

  if survey.flown.is_empty() { return none }
  all_ground = ground.as_patches(survey)
  sights = survey.flown.map(stretch => sight.of_stretch(survey.chart, stretch))
  division = Patchwork(all_ground).divide(sights)
  Progress {
    ground: patches.area(all_ground),
    seen: patches.area(division.inside),
    unflown: Patchwork(division.outside),
  }
}

pub fn Progress.gaps(self) -> List<Gap> { @unflown.patches().map(patch => Gap.patch(patch)) }

// Measures the ground that neither the stretches nor the runs see.
pub fn Progress.coverage(self, survey: Survey, runs: [Leg]) -> Coverage {
  sights = runs.map(run => sight.of_pass(survey.chart, run, survey.sonar_width))
  unseen = @unflown.divide(sights).outside
  Coverage {
    ground: @ground,
    unseen: patches.area(unseen),
    gaps: unseen.map(patch => Gap.patch(patch)),
  }
}

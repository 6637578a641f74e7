// Draws plans for the tests in this folder, which read the SVG back and check the rules on what a
// merchandiser would see.
import ../comparison { Steps, compare }
import ../department { find_scope }
import ../picture { draw }
import ../plan { Plan }
import ../readback { Svg }
import ../redirects { keep_changed }
import ../samples { Files, random_files }
import ../scope { Scope }

pub fn scope_of(plan: Plan, only: [Text], changed: Bool) -> Scope {
  scope = find_scope(plan, only)
  if changed { keep_changed(plan, scope) } else { scope }
}

pub fn drawn(plan: Plan, steps: Steps = Steps {}, only: [Text] = [], changed: Bool = false) -> Svg {
  Svg { source: draw(plan, compare(plan, scope_of(plan, only, changed), steps)) }
}

// Each random plan, with and without some paths for --only, and with and without --changed.
pub fn random_cases(seed: u32) -> List<(Files, List<Text>, Bool)> {
  var cases = List<(Files, List<Text>, Bool)>()
  for files in random_files(seed) {
    for only in [List<Text>(), files.random_paths(seed)] {
      for changed in [false, true] { cases.push((files, only, changed)) }
    }
  }

  cases
}

// Turns a case into its steps before anything is typed, so a bad cell never leaves it half entered.
import ./description { CaseStep, Step, name_column }
import ./template { Mistake }

pub fn steps_for(row: Map<Text, Text>, case_steps: [CaseStep]) -> List<Step> {
  var steps = List<Step>(), typed = Set<Text>(), skipped = List<Text>()
  for step in case_steps {
    if step.only_if is some(column) and row[column].is_empty() {
      skipped.append(step.keys.columns())
    } else {
      typed.extend(step.keys.columns())
      steps.push(Step { at: step.at, keys: step.keys.fill(row), shows: step.shows })
    }
  }

  for column in skipped {
    if column != name_column and not row[column].is_empty() and not typed.has(column) {
      fail Mistake {
        message: "{column} is filled in, but a blank cell skips the step that types it",
      }
    }
  }

  steps
}

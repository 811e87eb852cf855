// Ways to look at one part of an analysis. In their programs, `;` stands for a line break.
import ./checker { Analysis }
import ./shapes
import ./tokens { Mistake }

pub fn analyze(program: Str) -> Analysis { checker.check(program.replace(";", "\n")) }

// Returns the last value, and after `if` any conditions. For a misfit, returns what's wrong.
pub fn outcome(program: Str) -> Text {
  analysis = analyze(program) catch Mistake(mistake) { return "mistake: {mistake.message}" }
  if analysis.verdict is :cannot_work(misfit) {
    return "{analysis.findings.site.text}: {misfit.problem}"
  }

  value = match (analysis.steps.last() else panic("the program has a value")).value {
    :size(size) => "{size}"
    :array(array) => shapes.show(array.shape)
  }

  conditions = analysis.findings.demands().map(condition => "{condition}")
  if conditions.is_empty() { value } else { "{value} if {conditions.join(", ")}" }
}

pub fn warnings_in(program: Str) -> List<Text> {
  analyze(program).findings.warnings.map(warning => "{warning.site.text} {warning.summary}")
}

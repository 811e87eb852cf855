// What several modules' tests share. In the programs that these take, `;` stands for a line break.
import big
import ./checker { Analysis }
import ./poly { Poly, Unknown }
import ./shapes
import ./tokens { Mistake }

pub fn name(text: Str) -> Poly { Unknown { name: text }.poly() }

pub fn analyze(program: Str, given: [(Str, Int)] = []) -> Analysis {
  sizes = Map.of(given, ((name, size)) => (copy name, big.Integer.from_int(size)))
  checker.check(program.replace(";", "\n"), sizes)
}

// Returns the last value, and after `if` any conditions. For a misfit, returns what's wrong.
pub fn outcome(program: Str) -> Text {
  analysis = analyze(program) catch Mistake(mistake) { return "mistake: {mistake.message}" }
  if analysis.verdict is :cannot_work(misfit) {
    return "{analysis.findings.site.text}: {misfit.problem}"
  }

  value = match (analysis.steps.last() else panic("the program has a value")).value {
    :size(size, _) => "{size}"
    :array(array) => shapes.show(array.shape)
  }

  conditions = analysis.findings.demands().map(condition => "{condition}")
  if conditions.is_empty() { value } else { "{value} if {conditions.join(", ")}" }
}

// Cuts off an error's quote of a call or a subscript, so that two ways to write it can be compared.
pub fn unquoted(text: Str) -> Text { text.cut_text("): ").1 else text.cut_text("]: ").1 else text }

pub fn warnings_in(program: Str, given: [(Str, Int)] = []) -> List<Text> {
  analyze(program, given).findings.warnings.map(warning => "{warning.site.text} {warning.summary}")
}

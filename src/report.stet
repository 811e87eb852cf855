// Puts an analysis into words.
import unicode
import ./checker { Analysis, Step }
import ./findings { Condition, Findings, Misfit, Site, Warning }
import ./poly { Sizes }
import ./shapes

pub fn write(analysis: Analysis) -> Text {
  var sections = List<Text>()
  if not analysis.steps.is_empty() {
    rows = analysis.steps.map(step => step_row(step))
    sections.push("Shapes\n" + aligned(rows) + legend(analysis.findings))
  }

  conditions = analysis.findings.demands()
  if not conditions.is_empty() {
    sections.push("Conditions\n" + aligned(conditions.map(each => condition_row(each))))
  }

  for warning in analysis.findings.warnings { sections.push(warning_section(warning)) }
  sections.push(match analysis.verdict {
    :fits(example) => fitting_section(analysis.findings, example)
    :cannot_work(misfit) => misfit_section(analysis.findings.site, misfit)
    :undecided => undecided_section
  })

  sections.join("\n")
}

// Each row starts with a line number.
fn aligned(rows: [List<Text>]) -> Text {
  unicode.format_table(rows, [:right]).lines().map(line => "  {line}\n").join("")
}

fn step_row(step: Step) -> List<Text> {
  value = match step.value {
    :size(size) => "= {size}"
    :array(array) => shapes.show(array.shape)
  }

  ["{step.site.line}", "{if step.is_intermediate { "  " } else { "" }}{step.site.text}", value]
}

// Explains the quotients that were too long to write out.
fn legend(findings: Findings) -> Text {
  var text = ""
  for formula, quotient in findings.quotients {
    if quotient.unknown.name != formula {
      text.add("  where {quotient.unknown.name} = {formula}\n")
    }
  }

  text
}

fn condition_row(condition: Condition) -> List<Text> {
  site = condition.site
  ["{site.line}", "{condition}", "{site.text}: {condition.purpose}"]
}

fn warning_section(warning: Warning) -> Text {
  "Warning on line {warning.site.line}: {warning.site.text} {warning.summary}\n"
    + warning.details.map(detail => "  {detail}\n").join("")
}

fn misfit_section(site: Site, misfit: Misfit) -> Text {
  var text = "Error on line {site.line}: {site.text} cannot work\n  {sentence(misfit.problem)}\n"
  if misfit.unmet is some(unmet) and unmet.constraint.difference.as_number() is none {
    text.add("  That needs {unmet}, which can't hold.\n")
  }

  text
}

fn sentence(clause: Str) -> Text { "{clause[..1].upper_ascii()}{clause[1..]}." }

const undecided_section = """
  Undecided: the shapes fit if the conditions are met, but no sizes that meet them all were found.
    They may contradict each other.

  """

fn fitting_section(findings: Findings, example: Sizes) -> Text {
  var text = "The shapes fit for all sizes of 1 or more"
  count = findings.demands().size
  if count == 1 { text.add(" that meet the condition") }
  if count > 1 { text.add(" that meet the {count} conditions") }
  if not findings.warnings.is_empty() {
    text.add(", with {findings.warnings.size.with_noun("warning", "warnings")}")
  }

  text.add(".\n")
  if count > 0 {
    values = findings.constrained_names().map(unknown => "{unknown.name} = {unknown.at(example)}")
    text.add("  For example, {values.join(", ")}.\n")
  }

  text
}

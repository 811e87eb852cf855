// Puts an analysis into words.
import unicode
import ./blame
import ./checker { Analysis, Step }
import ./findings { Condition, Findings, Misfit, Warning }
import ./poly { Sizes }
import ./shapes

pub fn write(analysis: Analysis) -> Text {
  var sections = List<Text>()
  listing = aligned(analysis.steps.map(step => step_row(step))) + legend(analysis.findings)
  if not listing.is_empty() { sections.push("Shapes\n{listing}") }

  conditions = analysis.findings.demands()
  if not conditions.is_empty() {
    sections.push("Conditions\n" + aligned(conditions.map(each => condition_row(each))))
  }

  for warning in analysis.findings.warnings { sections.push(warning_section(warning)) }
  sections.push(match analysis.verdict {
    :fits(example) => fitting_section(analysis.findings, example)
    :cannot_work(misfit) => misfit_section(analysis.findings, misfit)
    :undecided => undecided_section
  })

  sections.join("\n")
}

fn indented(rows: [List<Text>], indent: Str, alignments: [unicode.Align]) -> Text {
  unicode.format_table(rows, alignments).lines().map(line => "{indent}{line}\n").join("")
}

// Each row starts with a line number, or a path of them.
fn aligned(rows: [List<Text>]) -> Text { indented(rows, "  ", [:right]) }

fn step_row(step: Step) -> List<Text> {
  value = match step.value {
    :size(size, _) => "= {size}"
    :array(array) => shapes.show(array.shape)
  }

  [step.site.path(), "{if step.is_intermediate { "  " } else { "" }}{step.site.text}", value]
}

// Explains the quotients that were too long to write out.
fn legend(findings: Findings) -> Text {
  var text = ""
  for quotient in findings.quotients {
    formula = "{quotient.formula}"
    if quotient.unknown.name != formula {
      text.add("  where {quotient.unknown.name} = {formula}\n")
    }
  }

  text
}

fn condition_row(condition: Condition) -> List<Text> {
  site = condition.site
  [site.path(), "{condition}", "{site.text}: {condition.purpose}"]
}

fn warning_section(warning: Warning) -> Text {
  "Warning on line {warning.site.path()}: {warning.site.text} {warning.summary}\n"
    + warning.details.map(detail => "  {detail}\n").join("")
}

fn misfit_section(findings: Findings, misfit: Misfit) -> Text {
  site = findings.site
  var text = "Error on line {site.path()}: {site.text} cannot work\n  {sentence(misfit.problem)}\n"
  unmet = misfit.unmet else return text
  conflicts = blame.conflicts(findings, unmet)
  if conflicts.is_empty() { return text }

  text.add("  That needs {unmet}, which contradicts:\n")
  text.add(indented(conflicts.map(each => conflict_row(each)), "    ", []))
  if conflicts.last_where(each => each.kind is :chosen(_)) is some(last)
      and last.kind is :chosen(choice) {
    text.add("  Line {last.site.path()} could also {choice.other_way}, if it were 1.")
    text.add(" If it is, say so with `assume` first.\n")
  }

  text
}

fn conflict_row(conflict: Condition) -> List<Text> {
  ["{conflict}", "from line {conflict.site.path()}: {conflict.site.text}"]
}

fn sentence(clause: Str) -> Text { "{clause[..1].upper_ascii()}{clause[1..]}." }

const undecided_section = """
  Undecided: the shapes fit if the conditions are met, but no sizes that meet them all were found.
    They may contradict each other. To settle it, give your sizes with --size NAME=N.

  """

fn fitting_section(findings: Findings, example: Sizes) -> Text {
  var text = "The shapes fit for all sizes of 1 or more"
  count = findings.demands().size
  if count == 1 { text.add(" that meet the condition") }
  if count > 1 { text.add(" that meet the {count} conditions") }
  if not findings.warnings.is_empty() {
    text.add(", with {findings.warnings.size.with_noun("warning", "warnings")}")
  }

  text.add(".\n")
  if count > 0 {
    values = findings.constrained_names().map(unknown => "{unknown.name} = {unknown.at(example)}")
    text.add("  For example, {values.join(", ")}.\n")
  }

  text
}

// Lends two pieces of the report to comparisons/, whose tests read whole reports back.

pub fn printed_value(step: Step) -> Text { step_row(step)[2] }

pub fn printed_fit(findings: Findings, example: Sizes) -> Text {
  fitting_section(findings, example)
}

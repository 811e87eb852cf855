// The warnings that a check has given, and those that it takes over from a check without sizes.
part of findings

// An operation that can run, but probably isn't what was meant.
pub data Warning { operation: Int, site: Site, summary: Text, details: List<Text> }

pub fn Findings.warn(edit self, summary: Str, details: [Text]) {
  @warnings.push(Warning { operation: @operation, site: @site, summary, details })
}

// Takes over the warnings of another check of the same program, for the operations that this one
// has reached and has none for.
pub fn Findings.adopt_warnings(edit self, others: [Warning]) {
  claim every other in others {
    if other.operation <= @operation { @warnings.any(each => each.operation == other.operation) }
  }

  // No warning is lost, and an operation that had one gets no more.
  claim every own in old @warnings { @warnings.has(own) }
  claim every warning in @warnings {
    (old @warnings).has(warning)
      or others.has(warning)
        and warning.operation <= @operation
        and (old @warnings).all(own => own.operation != warning.operation)
  }

  warned = Set.of(@warnings.map(own => own.operation))
  missing =
    others.filter(other => other.operation <= @operation and not warned.has(other.operation))
  @warnings.append(missing)
  @warnings.sort_by(warning => warning.operation)
}

// Reads what's in the brackets of `x[...]`.
part of checker

// Goes by the minus signs alone, and doesn't depend on the order of terms or factors.
fn is_written_negative(expr: Expr) -> Bool {
  match expr.form {
    :negation(inner) => not is_written_negative(inner)
    :binary(:times, left, right) => is_written_negative(left) != is_written_negative(right)
    :binary(:divide | :floor_divide, dividend, _) => is_written_negative(dividend)
    :binary(:plus, left, right) => is_written_negative(left) and is_written_negative(right)
    :binary(:minus, left, right) => is_written_negative(left) and not is_written_negative(right)
    else => false
  }
}

fn Checker.offset(edit self, expr: Expr) -> slicing.Offset {
  slicing.Offset { size: @size(expr), is_written_negative: is_written_negative(expr) }
}

fn Checker.optional_offset(edit self, expr: Expr?) -> slicing.Offset? { @offset(try expr) }

fn Checker.subscript(edit self, subscript: syntax.Subscript) -> slicing.Subscript {
  match subscript {
    :position(expr) => :position(@offset(expr))
    :range(range) => :range(slicing.Range {
      start: @optional_offset(range.start),
      stop: @optional_offset(range.stop),
      step: @optional_offset(range.step),
    })
    :new_axis => :new_axis
    :ellipsis => :ellipsis
  }
}

fn Checker.index(edit self, inner: Expr, written: [syntax.Subscript], span: Span) -> Array {
  if written.count(each => each is :ellipsis) > 1 {
    fail mistake(span, "an index can have only one `...`")
  }

  array = @operand(inner)
  subscripts = written.map(each => @subscript(each))
  @focus(span)
  shape = slicing.index(edit @findings, array.shape, subscripts)
  Array { shape, origins: origins_of(written, shape.size) }
}

// Says which of the result's `rank` axes were made by a `None`.
fn origins_of(written: [syntax.Subscript], rank: Size) -> List<Origin> {
  var origins = List<Origin>()
  if not written.any(each => each is :new_axis) { return origins }
  skipped = rank - written.count(each => each is :new_axis | :range(_))
  for subscript in written {
    match subscript {
      :new_axis => origins.push(:recent_none)
      :range(_) => origins.push(:plain)
      :ellipsis => origins.grow_by(skipped, :plain)
      :position(_) => {}
    }
  }

  origins.grow_to(rank, :plain)
  origins
}

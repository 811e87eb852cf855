// Reads what's in the brackets of `x[...]`.
part of checker

fn Checker.offset(edit self, expr: Expr) -> slicing.Offset {
  slicing.Offset { size: @size(expr), is_written_negative: @source[expr.span.start] == '-' }
}

fn Checker.bound(edit self, expr: Expr?) -> slicing.Offset? { @offset(try expr) }

fn Checker.subscript(edit self, subscript: syntax.Subscript) -> slicing.Subscript {
  match subscript {
    :position(expr) => :position(@offset(expr))
    :range(range) => :range(slicing.Range {
      start: @bound(range.start),
      stop: @bound(range.stop),
      step: @bound(range.step),
    })
    :new_axis => :new_axis
    :ellipsis => :ellipsis
  }
}

fn Checker.index(edit self, inner: Expr, written: [syntax.Subscript], span: Span) -> Array {
  if written.count(each => each is :ellipsis) > 1 {
    fail mistake(span, "an index can have only one `...`")
  }

  array = @operand(inner)
  subscripts = written.map(each => @subscript(each))
  @focus(span)
  Array {
    shape: slicing.index(edit @findings, array.shape, subscripts),
    origin: if written.any(each => each is :new_axis) { :widened } else { :plain },
  }
}

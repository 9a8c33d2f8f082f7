// The pieces that every lane of the timeline is made from.
import /site/src/rules/calendar { Span }
import /site/src/state/current

// A box that reaches from a span's first month to its last.
pub view Placed(span: Span, children: view() = view() {}, ...div) {
  <div
    style.left="{current.axis.left(span).round_to(3)}%"
    style.width="{current.axis.width(span).round_to(3)}%"
    ...
  >
    children()
  </div>
}

// Words that line up with a span. Toward the right edge they end where it does, so that they fit.
pub view Caption(span: Span, children: view()) {
  live left = current.axis.left(span)
  live right = current.axis.right(span)

  if @left < 62.0 {
    <span class="caption" style.left="{@left.round_to(3)}%">children()</span>
  } else {
    <span class="caption" style.right="{(100.0 - @right).round_to(3)}%">children()</span>
  }
}

// The pieces that every lane of the timeline is made from.
import /site/src/rules/calendar { Span }
import /site/src/state/current

// A box that reaches from a span's first month to its last.
pub view Placed(span: Span, children: view() = view() {}, ...div) {
  <div
    style.left="{current.axis.left(span).round_to(3)}%"
    style.width="{current.axis.width(span).round_to(3)}%"
    ...
  >
    children()
  </div>
}

// Words that begin where a span does. Their indent shrinks if they'd run off the edge.
pub view Caption(span: Span, children: view()) {
  <div class="caption">
    <span style.flex-basis="{current.axis.left(span).round_to(3)}%"></span>
    <span>children()</span>
  </div>
}

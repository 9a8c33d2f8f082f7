// The parts of the timeline that answer to a pointer or to the arrow keys.
import /site/src/rules/calendar { Span }
import /site/src/rules/entry { Id }
import /site/src/rules/reshape { Grip }
import /site/src/state/dragging { Handle }
import ./parts { Caption, Placed }

// A track that follows drags. `background` is what a press on its empty part starts. A tap sends no
// click, since that would land on whatever the tap had just brought under the finger.
pub view Track(background: Handle? = none, children: view(), ...div) {
  <div
    class="track"
    on.pointerdown={dragging.press(event, background)}
    on.pointermove={dragging.follow(event)}
    on.pointerup={dragging.release(event)}
    on.pointercancel={dragging.cancel()}
    on.touchend={event.prevent_default()}
    ...
  >
    children()
  </div>
}

// The bar of an entry, or of one of its stretches.
pub view Bar(
  entry_id: Id,
  stretch: Size? = none,
  span: Span,
  name: Str,
  children: view() = view() {},
  ...Placed,
) {
  live id: HtmlName = if stretch is some(index) {
    "stretch-{entry_id}-{index}"
  } else {
    "bar-{entry_id}"
  }

  fn handle(grip: Grip) -> Handle {
    if stretch is some(index) { :stretch(entry_id, index, grip) } else { :entry(entry_id, grip) }
  }

  fn nudge(key: KeyEvent) {
    months = match key.key {
      "ArrowLeft" => -1
      "ArrowRight" => 1
      else => return
    }

    key.prevent_default()
    dragging.shift(handle(if key.shift { :end } else if key.alt { :start } else { :whole }), months)

    // The row may have changed places, which would lose the focus.
    Window.focus(@id)
  }

  <Placed
    span={span}
    id={@id}
    tabindex="0"
    role="group"
    aria-roledescription="movable bar"
    aria-label="{name}, {span.text()}"
    aria-describedby="bar-keys"
    class.ongoing={span.is_ongoing()}
    on.pointerdown={dragging.aim(handle(:whole))}
    on.keydown={nudge(event)}
    ...
  >
    children()
    <span class="grip at-start" on.pointerdown={dragging.aim(handle(:start))}></span>
    <span class="grip at-end" on.pointerdown={dragging.aim(handle(:end))}></span>
  </Placed>
}

// An empty track to draw in. Its children show until a drawing begins.
pub view Blank(handle: Handle, children: view()) {
  live sketch: Span? = if dragging.sketch is some((lane, span)) and lane == handle {
    span
  } else {
    none
  }

  <Track background={handle} class="blank">
    // They stay on the page, or the track wouldn't hear the end of a touch that began on one.
    <div hidden={@sketch is not none}>children()</div>
    if @sketch is some(span) {
      <Caption span={span}>{span.text()}</Caption>
      <Placed span={span} class="sketch"/>
    }
  </Track>
}

// An answer with its highlights, from which a passage is selected.
//
// The page keeps its own selection, of whole words. The browser's would vanish as soon as she began
// to type the name of a theme for it.
import browser
import ../rules/answer { Answer, Span }
import ../rules/gesture { Drag, Gesture }
import ../rules/highlights { pieces }
import ../rules/look_back { Clues }
import ../rules/passages { Token, sentences }
import ../session
import ./parts { hue }

// A press that travels this many pixels is a drag, even if it stays on one word.
const drag_pixels = 6.0

// While a passage is `offered` for one theme, the other themes' tags are left out.
pub view AnswerText(answer: Answer, clues: Clues = Clues {}, offered: Span? = none) {
  var gesture = Gesture.ended(none)
  var pressed_x = 0.0

  live is_pressed = @gesture is not :ended(_)
  live slid_over = if @gesture is :finger_sliding(drag) { drag.words } else { none }
  live shown = @slid_over else session.selection

  // The button that brought this answer up may be far down the page.
  task come_into_view { Window.scroll("html", 0, 0) }

  // The button may be let go anywhere, even in another window.
  task end_drag {
    run while @is_pressed

    await Window.wait_for(["pointerup"])
    if @slid_over is some(span) { session.select(span) }
    @gesture = :ended(@gesture.touched())
  }

  // The browser cancels a touch once it begins to scroll or zoom.
  task abandon_drag {
    run while @is_pressed

    await Window.wait_for(["pointercancel", "blur"])
    @gesture = :ended(@gesture.touched())
  }

  fn begin_drag(token: Token, press: PointerEvent) {
    if press.button != 0 { return }
    drag = Drag { anchor: if press.shift { session.selection } else { none } }
    is_finger = press.touch or press.pen
    if is_finger { release_capture(press) }
    @gesture = if is_finger { :finger_down(drag) } else { :mouse_down(drag) }
    @pressed_x = press.client_x
    drag_over(token)
  }

  fn drag_over(token: Token) {
    if not @is_pressed or token.kind == :space { return }
    @gesture = @gesture.reaching(token.span)
    if @gesture is :mouse_down(drag) { session.select(drag.words) }
  }

  fn notice_slide(pointer: PointerEvent) {
    if @gesture is :finger_down(drag) and has_traveled(pointer) { @gesture = :finger_sliding(drag) }
  }

  fn has_traveled(pointer: PointerEvent) -> Bool {
    (pointer.client_x - @pressed_x).abs() > drag_pixels
  }

  fn finish_click(token: Token, click: PointerEvent) {
    if not click.shift and click.click_count <= 1 and not has_traveled(click) {
      session.select(sentences(answer.text).first_where(sentence => sentence.covers(token.span)))
    } else if @gesture.touched() is some(span) {
      session.select(span)
    }
  }

  <p id="answer" class="verbatim" dir="auto" tabindex="-1" on.pointermove={notice_slide(event)}>
    for place, piece in pieces(answer.text, if offered is none { answer.tags[..] } else { [] })
        key place {
      <span
        role="presentation"
        class="themed"
        class.tagged={not piece.underlines.is_empty()}
        class.clue={clues.has(piece.token.span.text_in(answer.text))}
        class.offered={offered?.covers(piece.token.span) else false}
        class.selected={@shown?.covers(piece.token.span) else false}
        style.--hue={piece.underlines.last().map(it => hue(it.theme))}
        on.pointerdown={begin_drag(piece.token, event)}
        on.pointerenter={drag_over(piece.token)}
        on.click={finish_click(piece.token, event)}
      >
        {piece.token.span.text_in(answer.text)}
        for line in piece.underlines {
          <i class="themed" style.--hue={hue(line.theme)} style.--lane={line.lane}></i>
        }
      </span>
    }
  </p>
  <p class="selection sr-only" role="status">
    if session.selection is some(span) { {answer.text.slice(span.start, span.end) else ""} }
  </p>
}

// A finger's events all go to the word that it first touched, unless that lets go of them.
fn release_capture(press: PointerEvent) {
  word = browser.event_of(press.handle)?.target?.as<Element>() else return
  word.release_pointer_capture(press.id)
}

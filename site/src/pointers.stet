// The threads whose number differs from this one's only by a power of ten.
import icons { Icon }
import ../../share/notation
import ../../share/number { Number }
import ../../src/threads { ShownThread }
import ./quantities { factor, quantity, thread_address }

pub view Pointers(problem_id: Text, thread: ShownThread) {
  <div class="card stack pointers">
    <h2>"A power of ten away"</h2>
    if thread.pointers.is_empty() {
      <p class="muted">"No wrong answer has these digits with the point somewhere else."</p>
    } else {
      <p class="muted">
        "These wrong answers have the same digits. A unit or a prefix is often the cause."
      </p>
    }
    <ul class="list">
      for pointer in thread.pointers key pointer.number {
        label = quantity(pointer.number, thread.problem)
        <li>
          <div>
            if pointer.may_open {
              <a class="quantity" href={thread_address(problem_id, pointer.number)}>{label}</a>
            } else {
              <span class="quantity">{label} <Icon name={icons.lock} aria-label="Locked"/></span>
            }
            <small>
              "{ratio(pointer.number, thread.summary.number)} · {pointer.headcount.with_noun("student", "students")}"
            </small>
          </div>
          if thread.may_try_again and not pointer.may_open {
            <a
              class="button small"
              aria-label="Enter {label}"
              href="/problems/{problem_id}?result={notation.write_short(pointer.number)}"
            >
              "Enter"
            </a>
          }
        </li>
      }
    </ul>
    if thread.may_try_again and thread.pointers.any(pointer => not pointer.may_open) {
      <small class="muted">"To read a locked thread, enter its number. That uses a try."</small>
    }
  </div>
}

// Says what was done to `own` to get `other`, as in "× 1,000" or "÷ 10⁹".
fn ratio(other: Number, own: Number) -> Text {
  places = (other.exponent - own.exponent).abs()
  "{if other.exponent > own.exponent { "×" } else { "÷" }} {factor(places)}"
}

// The stub of chalk, which wears down as it's used.
import ./hand
import ./words { inches }

pub view ChalkBox() {
  live left = hand.preview.chalk_left
  live percent = 100.0 * F64(@left) / F64(hand.preview.room.plan.chalk)

  <section aria-label="Chalk">
    <h2>"Chalk left " <span id="chalk-left">"{inches(@left)} inches"</span></h2>
    <div class="groove"><div class="stub" style.width="{@percent}%"></div></div>
  </section>
}

// The queue of cars coming out of the paint shop.
import ../rules/alerts
import ../rules/outlook
import ../session
import ./car { WaitingCar }
import ./carrying

pub view PaintShop() {
  live takt = session.shift.takt
  live coming = alerts.in_paint_shop(session.shift)
  live announced = @coming.filter(it => outlook.is_announced(session.shift, it.car))
  live painted = @coming.count(it => it.car.ready <= @takt)

  <section class="panel paint-shop" aria-labelledby="paint-shop">
    <header>
      <h2 id="paint-shop">"Paint shop"</h2>
      if @painted > 0 { <p class="hint">"Drag the first car into a lane"</p> }
      <p>"{@painted} at the gate, {@coming.size - @painted} still in paint"</p>
    </header>
    <ol class="bare queue" tabindex="0" aria-label="Cars from the paint shop, next first">
      for place, it in @announced key it.car.number {
        is_arriving = place == 0 and it.car.ready <= @takt
        <li
          class.wet={it.car.ready > @takt}
          class.arriving={is_arriving}
          class.picked-up={is_arriving and carrying.is_carrying}
          style.--place={place}
          on.pointerdown={if is_arriving { carrying.pick_up(it.car.number, event.handle) }}
        >
          <WaitingCar standing={it} takt={@takt}/>
        </li>
      }
    </ol>
  </section>
}

// The queue of cars coming out of the paint shop.
import ../rules/alerts
import ../rules/outlook { notice_takts }
import ../session
import ./car { WaitingCar }

pub view PaintShop() {
  live takt = session.shift.takt
  live coming = alerts.in_paint_shop(session.shift)
  live announced = @coming.filter(it => it.car.ready <= @takt + notice_takts)
  live painted = @coming.count(it => it.car.ready <= @takt)

  <section class="panel paint-shop" aria-labelledby="paint-shop">
    <header>
      <h2 id="paint-shop">"Paint shop"</h2>
      <p>"{@painted} at the gate, {@coming.size - @painted} still in paint"</p>
    </header>
    <ol class="bare queue">
      for place, it in @announced key it.car.number {
        <li class.wet={it.car.ready > @takt} style.--place={place}>
          <WaitingCar standing={it} takt={@takt}/>
        </li>
      }
    </ol>
  </section>
}

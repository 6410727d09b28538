// A board of first-in, first-out lanes between a car plant's paint shop and its assembly line.
import ./views/buffer { Buffer }
import ./views/paint_shop { PaintShop }

view Page() {
  <div class="hall dark">
    <main>
      <div class="floor">
        <PaintShop/>
        <Buffer/>
      </div>
    </main>
  </div>
}

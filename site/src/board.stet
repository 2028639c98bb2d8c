// The sheet, and what's under it.
import ./advice { Advice }
import ./ink_well { InkWell }
import ./sheet { Sheet }
import ./tools { Tools }

pub view Board() {
  <div class="board">
    <Sheet/>
    <InkWell/>
    <Advice/>
    <Tools/>
  </div>
}

// Holds the page still during a drag. A new line takes the last one's report away. If the page got
// shorter it would scroll, and if it lost its scrollbar it would widen. Either would move the map
// under the pointer.
import page

pub data PageBox { left: F64, width: F64, height: F64 }

pub fn measure() -> PageBox {
  (some(whole), some(body)) = (page.rect(".league"), page.rect("body")) else {
    panic("the map is on the page")
  }

  PageBox { left: whole.x - body.x, width: whole.width, height: whole.height }
}

// Goes round the whole page, which keeps the box that's `held` for as long as there is one.
pub view Frame(held: PageBox?, children: view(), ...div) {
  <div
    class="league dark"
    class.held={held is not none}
    style.--held-left="{held?.left else 0.0}px"
    style.--held-width="{held?.width else 0.0}px"
    style.--held-height="{held?.height else 0.0}px"
    ...
  >
    children()
  </div>
}

// The pieces with which staff confirm or ship several of an order's sets together.
import ../../share/seen_sets { SeenSet }
import ../../share/weights { Spread }
import ./rotor { Rotor }

// An order's sets as they were when staff opened a list of them. It doesn't follow later changes,
// so what's sent is what they read.
pub data SetList { number: Int, site: Text, allowed: Spread, sets: List<SeenSet> }

pub fn SetList.without(self, unticked: [Int]) -> List<SeenSet> {
  @sets.filter(set => not unticked.has(set.position))
}

// Goes above the cards of one order. `children` is the button that opens its list, if it has one.
pub view OrderHeading(number: Int, detail: Str, children: view()) {
  <div class="row order-heading">
    <p><strong>"Order {number}"</strong>" · {detail}"</p>
    children()
  </div>
}

// `unticked` has the positions of the sets that staff have left out.
pub view TickedSets(list: SetList, edit unticked: List<Int>) {
  fn tick(position: Int, is_ticked: Bool) {
    @unticked.retain(other => other != position)
    if not is_ticked { @unticked.push(position) }
  }

  <ol class="ticked-sets">
    for set in list.sets key set.position {
      <li>
        <label>
          <input
            type="checkbox"
            data-never-store=""
            checked={not @unticked.has(set.position)}
            on.change={tick(set.position, checked)}
          />
          "Set {set.position}"
        </label>
        <Rotor pair={set.pair} blades={set.blades} allowed={list.allowed}/>
      </li>
    }
  </ol>
}

// Ends a form that has `TickedSets`.
pub view ListButtons(accept: Str, ticked: Int, of: Int, on.cancel) {
  <footer>
    <small class="muted" role="status">
      if ticked == 0 { "Tick at least one set." } else { "{ticked} of {of} ticked" }
    </small>
    <button type="button" on.click={on.cancel()}>"Cancel"</button>
    <button class="primary" disabled={ticked == 0}>{accept}</button>
  </footer>
}

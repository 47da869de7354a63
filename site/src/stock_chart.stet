// A model's stock by weight, over the ranges in which a new blade is wanted.
import ../../share/rotors { WeightRange }
import ../../share/weights { Kg, figure, kg }
import ../../src/board { Board }
import ./weight_axis { Axis }

data Wanted { number: Int, range: WeightRange }

// The queue below the chart has the rest.
const max_ranges = 10

pub view StockChart(board: Board) {
  live wanted = wanted_ranges(board)
  live stock_weights = board.stock.map(blade => Kg(blade.weight))

  if board.stock.is_empty() and @wanted.is_empty() {
    <p class="empty">"No blades of this model are in stock."</p>
    return
  }

  axis = Axis(@stock_weights + @wanted.flat_map(it => [it.range.low, it.range.high]))

  <figure class="card">
    <div class="plot">
      for i, tick in axis.ticks() key i {
        <span class="tick" class.minor={i % 2 == 1} style.left="{axis.percent(tick)}%">
          <small>{figure(tick)}</small>
        </span>
      }
      <Dots board={board} axis={axis} rows={axis.stack(@stock_weights)}/>
      for i, it in @wanted key i { <Band wanted={it} axis={axis}/> }
    </div>
    <figcaption class="row">
      <span><i class="dot proposed"></i>"Proposed"</span>
      <span><i class="dot"></i>"Spare"</span>
      <span><i class="band"></i>"A new blade here completes a set"</span>
      <span class="end">"kg"</span>
    </figcaption>
  </figure>
}

view Dots(board: Board, axis: Axis, rows: List<Int>) {
  live orders = proposed_for(board)

  <div class="dots" style.height="{(rows.max() else 0) + 2}rem">
    for i, blade in board.stock key blade.serial {
      use: Text = if @orders.get(blade.serial) is some(number) {
        "for order {number}"
      } else {
        "spare"
      }
      tip = "{blade.serial}, {kg(blade.weight)}, {use}"
      <span
        class="dot"
        class.proposed={@orders.has(blade.serial)}
        role="img"
        aria-label={tip}
        data-tip={tip}
        style.left="{axis.percent(blade.weight)}%"
        style.bottom="{rows.get(i) else 0}rem"
      ></span>
    }
  </div>
}

view Band(wanted: Wanted, axis: Axis) {
  (left, right) = (axis.percent(wanted.range.low), axis.percent(wanted.range.high))
  tip = "Order {wanted.number} needs {wanted.range.words()}"

  <div
    class="band"
    class.far={right > 80.0}
    role="img"
    aria-label={tip}
    data-tip={tip}
    style.left="{left}%"
    style.width="{right - left}%"
  >
    <small>"{wanted.number}"</small>
  </div>
}

// The number of the order that each blade is proposed for, by serial.
fn proposed_for(board: Board) -> Map<Text, Int> {
  var orders = Map<Text, Int>()
  for set in board.queue {
    :proposed(blades) = set.outlook else continue
    for blade in blades { orders[blade.serial] = set.number }
  }

  orders
}

fn wanted_ranges(board: Board) -> List<Wanted> {
  var wanted = List<Wanted>()
  for set in board.queue {
    :short(:one_more(ranges)) = set.outlook else continue
    for range in ranges { wanted.push(Wanted { number: set.number, range }) }
  }

  wanted.truncate(max_ranges)
  wanted
}

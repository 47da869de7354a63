// A rotor's three blades, and how well they match.
import ../../share/rotors { Pair, Weighed, blades_needed, rotor, spread_of }
import ../../share/weights { Kg, Spread, figure, kg }

// If there are no new blades yet, `children` takes their place and says why.
pub view Rotor(pair: Pair?, blades: List<Weighed>, allowed: Spread, children: view()) {
  <div class="rotor">
    <Drawing in_service={3 - blades_needed(pair)} is_filled={not blades.is_empty()}/>
    <ul class="blades">
      if pair is some(kept) {
        <li class="in-service"><small>"In service"</small>" "<b>{kg(kept.first)}</b></li>
        <li class="in-service"><small>"In service"</small>" "<b>{kg(kept.second)}</b></li>
      }
      for blade in blades key blade.serial {
        <li class="new">
          <small class="serial">{blade.serial}</small>" "<b>{kg(blade.weight)}</b>
        </li>
      }
      if blades.is_empty() {
        <li class="missing" class.whole={pair is none}>children()</li>
      }
    </ul>
    if not blades.is_empty() {
      <Gauge spread={spread_of(rotor(pair, blades))} allowed={allowed}/>
    }
  </div>
}

view Drawing(in_service: Int, is_filled: Bool) {
  <svg viewBox="-32 -34 64 56" aria-hidden="true">
    for i in 0..3 {
      <path
        class={if i < in_service { "in-service" } else if is_filled { "new" } else { "missing" }}
        transform="rotate({(i + 1) * 120})"
        d="M-2 -5 L-2 -31 Q-0.5 -34 1 -31 L6 -13 Q6 -8 2 -5 Z"
      />
    }
    <circle r="3.5"/>
  </svg>
}

view Gauge(spread: Kg, allowed: Spread) {
  live percent = min(100, spread.units * 100 / max(1, allowed.units))

  <div class="gauge" class.over={spread > allowed}>
    <small>"Spread"</small>" "
    <span><b>{figure(spread)}</b>" of {kg(allowed)}"</span>
    <div class="track"><div style.width="{@percent}%"></div></div>
  </div>
}

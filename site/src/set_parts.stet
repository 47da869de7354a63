// The pieces that every screen shows a set with.
import ../../src/state { Stage }

table tone(stage: Stage) -> Literal {
  :waiting  => "warning"
  :reserved => "primary"
  :shipped  => "success"
  :canceled => "muted"
}

pub view StageBadge(stage: Stage, children: view()) {
  <span class="badge stage {tone(stage)}">children()</span>
}

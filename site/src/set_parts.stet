// The pieces that every screen shows a set with.
import widgets/relative_time { RelativeTime }
import ../../src/board { Customer }
import ../../src/shortfalls { Shortfall }
import ../../src/state { Stage }

table tone(stage: Stage) -> Literal {
  :waiting  => "warning"
  :reserved => "primary"
  :shipped  => "success"
  :canceled => "muted"
}

pub view StageBadge(stage: Stage, children: view()) {
  <span class="badge stage {tone(stage)}">children()</span>
}

// Says whose set this is, in the header of one of the staff's cards.
pub view SetTitle(
  number: Int,
  position: Int,
  is_replacement: Bool,
  customer: Customer,
  disabled_ids: List<Text>,
) {
  <hgroup>
    <h3><a href="/orders/{number}">"{number} · {customer.site}"</a></h3>
    <small class="muted">
      if is_replacement { "Replacement" } else { "Set {position}" }
      " for {customer.buyer} · "
      if customer.added_at is none { "ordered " } else { "added " }
      <RelativeTime at={customer.added_at else customer.placed_at} is_past={true}/>
    </small>
  </hgroup>
  if disabled_ids.has(customer.buyer_id) { <span class="badge danger">"Account disabled"</span> }
}

pub view ShortfallText(shortfall: Shortfall) {
  (lead, detail) = words_for(shortfall)

  <small class="muted">{lead}</small>" "<strong>{detail}</strong>
}

fn words_for(shortfall: Shortfall) -> (Text, Text) {
  match shortfall {
    :one_more(ranges) => ("Needs one blade of", ranges.map(range => range.words()).join(", or "))
    :two_more(range) => ("Needs two blades, such as any two of", range.words())
    :three_more => ("No blades are left for it, so it needs", "three that match each other")
    :behind_a_full_set => ("The next matching blades go to", "an older full set")
    :pair_too_far_apart => ("The pair is outside the spread, so", "no blade can match it")
    :pair_off_design =>
      ("The pair is too far from the design weight, so", "no new blade can match it")
    :spares_off_design =>
      ("What's left is too far from the design weight, so make", "three that match each other")
  }
}

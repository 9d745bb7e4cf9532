// A plan in a few words.
import ../../share/plans { Plan }

pub view Verdict(plan: Plan) {
  if plan.shortfall > 0 {
    <span class="badge verdict danger">"Short by {plan.shortfall.with_commas()} req/s"</span>
  } else if plan.cut_count > 0 {
    <span class="badge verdict warning">
      "Switch off {plan.ids().size.with_noun("feature", "features")}"
    </span>
  } else {
    <span class="badge verdict success">"Everything stays on"</span>
  }
}

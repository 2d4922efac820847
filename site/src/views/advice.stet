// Says how the marks compare with the best plan, and offers to make or mend them.
import icons { Icon }
import ../rules/plan { Plan }
import ../shop

pub view Advice() {
  out_of_reach = shop.tallies.sum(tally => tally.out_of_reach())
  is_unfinished = shop.shortfall > out_of_reach
  is_wasteful = shop.spoiled.size > shop.best_plan.spoils

  <div class="advice">
    <p>
      if out_of_reach > 0 {
        <b class="danger">"Even at best you'll be {out_of_reach} short. "</b>
      }
      if is_unfinished or is_wasteful {
        "{cost_of(shop.best_plan)}"
      } else if shop.marked.is_empty() {
        "There's nothing to wash for tomorrow."
      } else if shop.best_plan.is_fewest {
        <b class="success">"No plan breaks fewer sets than this."</b>
      } else {
        "No better plan was found."
      }
    </p>
    if is_unfinished {
      <button class="small" on.click={shop.mark_the_rest()}>
        <Icon name={icons.wand_sparkles}/>
        if shop.marked.is_empty() { "Mark for me" } else { "Mark the rest" }
      </button>
    } else if is_wasteful {
      <button class="small" on.click={shop.use_best_plan()}>
        <Icon name={icons.wand_sparkles}/> "Use that plan"
      </button>
    }
  </div>
}

fn cost_of(best: Plan) -> Text {
  sets = if best.spoils == 0 { "no set" } else { best.spoils.with_noun("set", "sets") }
  if best.is_fewest { "The best plan breaks {sets}." } else { "The best plan found breaks {sets}." }
}

// The remarks on this attempt, newest first.
import ../game
import ./sayings { remark }

pub view Remarks() {
  live rank = game.attempt.volcano.rank()
  live milestones = game.attempt.milestones
  live remarks = @milestones.filter_map(milestone => remark(@rank, milestone)).reversed()

  <ol class="remarks majesty-{@rank}" aria-label="Marginal remarks">
    for text in @remarks { <li>{text}</li> }
  </ol>
}

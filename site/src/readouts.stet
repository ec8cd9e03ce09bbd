// The words and figures that lie over the picture.
import icons { Icon }
import ./coach { beats_a_minute }
import ./river/banks { TreeId }
import ./rules/clock { ticks_per_second }
import ./session { Status }
import ./survey { TreeReport }
import ./tags { Placement }

pub view Readouts(status: Status, placements: List<Placement>) {
  <p class="advice" role="status">{coach.advice(status.survey, status.progress)}</p>
  <dl class="score" class.won={status.progress.won_at is not none}>
    <div>
      <dt>"Your tempo"</dt>
      <dd>
        if status.survey.tempo is some(tempo) { "{beats_a_minute(tempo)}" } else { "–" }
      </dd>
    </div>
    <div><dt>"Following"</dt><dd>"{status.survey.followers()} of {banks.tree_count}"</dd></div>
    <div><dt>"Lamps left"</dt><dd>"{status.progress.lamps_left}"</dd></div>
    if status.progress.won_at is some(tick) {
      <div><dt>"In step"</dt><dd>"{status.progress.stars.size} of {banks.tree_count}"</dd></div>
      <div><dt>"Night {status.night} won"</dt><dd>{time_of(tick)}</dd></div>
    }
    if status.progress.great_flash_at is some(tick) {
      <div><dt>"Great flash"</dt><dd>{time_of(tick)}</dd></div>
    }
  </dl>
  <ul class="tags" aria-label="Each tree's beats a minute, and its energy">
    for id, at in placements key id {
      <Tag
        report={status.survey.trees[id]}
        is_in_step={status.progress.stars.has(TreeId(id))}
        at={at}
      />
    }
  </ul>
}

fn time_of(tick: Int) -> Text {
  seconds = tick / ticks_per_second
  "{seconds / 60}:{(seconds % 60).zero_pad(2)}"
}

// A tag shows a tree's tempo, and how much energy it has left.
view Tag(report: TreeReport, is_in_step: Bool, at: Placement) {
  <li
    class.following={report.is_following}
    data-points={at.points?.name}
    style.left="{at.x}px"
    style.top="{at.y}px"
  >
    "{beats_a_minute(report.tempo)}"
    if report.is_following { <span class="sr-only">", following"</span> }
    if is_in_step {
      <Icon name={icons.star}/><span class="sr-only">", in step"</span>
    }
    <div
      role="meter"
      aria-label="Energy"
      aria-valuenow={report.energy}
      class.low={report.energy < 30}
    >
      <div style.width="{report.energy}%"></div>
    </div>
  </li>
}

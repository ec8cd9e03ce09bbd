// The words and figures that lie over the picture.
import icons { Icon }
import shading { Camera2d }
import ./coach { beats_a_minute }
import ./paint/camera
import ./river/banks { TreeId }
import ./rules/clock { ticks_per_second }
import ./session { Status }
import ./survey { TreeReport }

pub view Readouts(status: Status) {
  <p class="advice" role="status">{coach.advice(status.survey, status.progress)}</p>
  <dl class="score">
    <div>
      <dt>"Your tempo"</dt>
      <dd>
        if status.survey.tempo is some(tempo) { "{beats_a_minute(tempo)}" } else { "–" }
      </dd>
    </div>
    <div><dt>"Following"</dt><dd>"{status.survey.followers()} of {banks.tree_count}"</dd></div>
    <div><dt>"Lamps left"</dt><dd>"{status.progress.lamps_left}"</dd></div>
    if status.progress.won_at is some(tick) {
      <div><dt>"In step"</dt><dd>"{status.progress.stars.size} of {banks.tree_count}"</dd></div>
      <div><dt>"Night {status.night} won"</dt><dd>{time_of(tick)}</dd></div>
    }
    if status.progress.great_flash_at is some(tick) {
      <div><dt>"Great flash"</dt><dd>{time_of(tick)}</dd></div>
    }
  </dl>
  <ul class="tags" aria-label="Each tree's beats a minute, and its energy">
    for id, report in status.survey.trees key id {
      <Tag
        id={id}
        report={report}
        is_in_step={status.progress.stars.has(id)}
        framing={status.view}
      />
    }
  </ul>
}

fn time_of(tick: Int) -> Text {
  seconds = tick / ticks_per_second
  "{seconds / 60}:{(seconds % 60).zero_pad(2)}"
}

// A tag hangs on each trunk, with the tree's tempo and how much energy it has left.
view Tag(id: TreeId, report: TreeReport, is_in_step: Bool, framing: Camera2d) {
  live uv = camera.uv_of(framing, banks.trees[id].foot.mix(banks.trees[id].crown, 0.1))

  <li class.following={report.is_following} style.left="{@uv.x * 100}%" style.top="{@uv.y * 100}%">
    "{beats_a_minute(report.tempo)}"
    if report.is_following { <span class="sr-only">", following"</span> }
    if is_in_step {
      <Icon name={icons.star}/><span class="sr-only">", in step"</span>
    }
    <div
      role="meter"
      aria-label="Energy"
      aria-valuenow={report.energy}
      class.low={report.energy < 30}
    >
      <div style.width="{report.energy}%"></div>
    </div>
  </li>
}

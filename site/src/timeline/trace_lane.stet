// One skill month by month, which shows how overlapping entries add up and where they're capped.
import icons
import /site/src/icon_button { IconButton }
import /site/src/rules/entry { full_time }
import /site/src/rules/skills { Level, levels }
import /site/src/state/current
import /site/src/state/modal
import /site/src/state/today
import ./parts { Placed }

pub view TraceLane(skill: Text) {
  <div class="lane trace skill-{current.color_of(skill)}">
    <div class="label">
      <div class="name"><b>{skill}</b><small>"Month by month"</small></div>
      <IconButton
        icon={icons.pencil}
        label="Rename {skill}"
        on.click={modal.open(:skill_name(skill))}
      />
      <IconButton icon={icons.x} label="Stop tracing" on.click={current.toggle_trace(skill)}/>
    </div>
    <div class="track">
      <div class="ceiling"><span>"Full time"</span></div>
      for level in levels(current.entries, current.draft, skill, today.month) key level.span.first {
        <Placed
          span={level.span}
          class="level"
          role="img"
          tabindex="0"
          aria-label={describe(level)}
          data-tip={describe(level)}
        >
          <div class="counted" style.height="{min(level.load, full_time)}%"></div>
          if level.load > full_time { <div class="excess"></div> }
        </Placed>
      }
    </div>
  </div>
}

fn describe(level: Level) -> Text {
  capped = if level.load > full_time { ", counted as 100%" } else { "" }
  "{level.span.text()}: {level.load}%{capped}"
}

// Each skill's totals in the chosen draft.
import extra/data_table
import /site/src/rules/calendar { length_text }
import /site/src/rules/skills { SkillTotal, overall }
import /site/src/rules/totals { Total }
import /site/src/state/current
import /site/src/state/today

pub view SkillsPanel() {
  live columns = [
    data_table.column("name", "Skill", cell_class: "wrap"),
    data_table.column("shown.months", "Calendar"),
    data_table.column("shown.worked", "Full-time"),
  ]
  live table = data_table.table(current.totals, skill => skill.name, @columns)
  live sums = overall(current.entries, current.draft, today.month)

  <dl class="overall">
    <Overall label="Paid work" sum={@sums.paid}/>
    <Overall label="With study and unpaid" sum={@sums.all}/>
  </dl>
  if current.totals.is_empty() {
    <p class="empty">"Mark the skills that you used in an entry, and their totals appear here."</p>
  } else {
    <data_table.Table table={@table} label="Skills" cards={false} class="skills">
      view cell(skill, field) {
        match field {
          "name" => <SkillName skill={skill}/>
          "shown.months" => <span class="calendar">{length_text(skill.shown.months)}</span>
          else => <b class="full-time">{skill.shown.full_time_text()}</b>
        }
      }
    </data_table.Table>
    if @table.page_count > 1 { <data_table.Footer table={@table}/> }
    <p class="note">
      <b>"Calendar"</b>
      " counts each finished month once, however many entries used the skill. "
      <b>"Full-time"</b>
      " weighs it by your hours, up to full time, and rounds down. Both include study and unpaid work."
    </p>
    <p class="note">"Choose a skill to see where its months come from."</p>
  }
}

view Overall(label: Str, sum: Total) {
  <div>
    <dt>{label}</dt>
    <dd class="figure">{sum.full_time_text()}</dd>
    <dd>"full-time, within {length_text(sum.months)}"</dd>
  </div>
}

view SkillName(skill: SkillTotal) {
  live most = max(current.totals.map(it => it.in_history.worked).max() else 0, 1)
  live lost = skill.in_history.full_time_months() - skill.shown.full_time_months()

  <button
    class="plain skill skill-{current.color_of(skill.name)}"
    aria-label="Trace {skill.name}"
    aria-pressed={current.traced == skill.name}
    on.click={current.toggle_trace(skill.name)}
  >
    <b>{skill.name}</b>
    <span class="meter">
      <span class="lost" style.width="{skill.in_history.worked * 100 / @most}%"></span>
      <span style.width="{skill.shown.worked * 100 / @most}%"></span>
    </span>
    if @lost > 0 { <small>"{length_text(@lost)} more is hidden"</small> }
  </button>
}

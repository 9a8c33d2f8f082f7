// The panel beside the timeline, which says what the chosen draft comes to.
import widgets/tabs
import ./gaps_panel { GapsPanel }
import ./posting_panel { PostingPanel }
import ./resume_panel { ResumePanel }
import ./skills_panel { SkillsPanel }

table Topic | label: Str {
  skills    | "Skills"
  gaps      | "Gaps"
  posting   | "Posting"
  resume    | "Résumé"
}

pub view Panels() {
  var topic = Topic.skills

  <section class="panel" aria-label="Results">
    <tabs.Tabs
      id="topics"
      aria-label="Results"
      items={Topic.all}
      selected={@topic}
      on.select={@topic = value}
    >
      view label(choice) { {choice.label} }
    </tabs.Tabs>
    <tabs.Panel id="topics" class="topic">
      match @topic {
        :skills => <SkillsPanel/>
        :gaps => <GapsPanel/>
        :posting => <PostingPanel/>
        :resume => <ResumePanel/>
      }
    </tabs.Panel>
  </section>
}

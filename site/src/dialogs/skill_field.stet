// A field for a skill's name, which suggests those that are already in the history. Any name is
// welcome, so it says nothing when it has none to suggest.
import text_search
import widgets/combobox
import /site/src/state/current

pub view SkillField(edit name: Text, ...combobox.Combobox) {
  live matches =
    current.skills.filter(skill => skill != @name and text_search.contains(skill, @name))

  <div>
    <combobox.Combobox
      text={@name}
      options={@matches}
      no_options=""
      on.input={@name = value}
      on.pick={@name = value}
      ...
    >
      view row(skill) { {skill} }
    </combobox.Combobox>
  </div>
}

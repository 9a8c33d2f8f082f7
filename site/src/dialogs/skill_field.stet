// A field for a skill's name, which suggests those that are already in the history.
import text_search
import widgets/combobox
import /site/src/state/current

pub view SkillField(edit name: Text, ...combobox.Combobox) {
  live matches =
    current.skills.filter(skill => skill != @name and text_search.contains(skill, @name))

  <div>
    <combobox.Combobox
      text={@name}
      options={@matches}
      on.input={@name = value}
      on.pick={@name = value}
      ...
    >
      view row(skill) { {skill} }
    </combobox.Combobox>
  </div>
}

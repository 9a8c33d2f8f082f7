// What's wrong with something that was typed into a form, and where.

// A field that a problem can name. One that's in a row has the row's index.
pub type FieldId =
  | title
  | from
  | to
  | load
  | change_month(Size)
  | change_load(Size)
  | skill(Size)
  | skill_from(Size)
  | skill_to(Size)
  | length(Size)

pub data Problem { field: FieldId, message: Text }

pub fn Problem.is_about_hours(self) -> Bool { @field is :load | :change_month(_) | :change_load(_) }

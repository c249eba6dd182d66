// What an author is told about a new version of a schema.

import ./model { Position }

// README.md says when each is reported.
pub type BreakKind =
  | removed_type
  | changed_form
  | added_field
  | removed_field
  | added_case
  | removed_case
  | moved_name
  | changed_type
  | lost_default
  | unreserved_number
  | dropped_reservation

// A break hurts at least one of these.
pub data Hurts {
  // The new version can't read it rightly.
  old_data: Bool = false,
  // They can't read new data rightly.
  old_readers: Bool = false,
  // Other releases' data is at risk.
  history: Bool = false,
}

Hurts is Shown {
  fn text(self) -> Text {
    [(@old_data, "old data"), (@old_readers, "old readers"), (@history, "history")]
      .filter(((is_hurt, _)) => is_hurt)
      .map(((_, name)) => name)
      .join(" and ")
  }
}

// Each position is the member's if that version has it, and otherwise the type's. There's no new
// one if the type is gone.
pub data Break {
  kind: BreakKind,
  hurts: Hurts,
  message: Text,
  // The number of the field or the case that it's about, or the first of a run that was reserved.
  number: Int?,
  old_position: Position,
  new_position: Position?,
}

pub spec fn spare_old_data(found: [Break]) -> Bool {
  every each in found { not each.hurts.old_data }
}

pub spec fn spare_old_readers(found: [Break]) -> Bool {
  every each in found { not each.hurts.old_readers }
}

pub spec fn spare_history(found: [Break]) -> Bool {
  every each in found { not each.hurts.history }
}

// From a type's or a namespace's old full name to its new one. The outermost scope's name is empty.
pub data Rename { old_name: Text, new_name: Text }

pub type RenameProblem = fits_no_type | repeated | shared_name

pub data BadRename { rename: Rename, problem: RenameProblem, message: Text }

BadRename is Shown {
  fn text(self) -> Text { @message }
}

// Which edits to a text can be undone together, without losing any of what was written.

pub type Edit = insertion | deletion | replacement

pub fn Edit.between(before: Str, after: Str) -> Edit {
  if only_inserts(before, after) { return :insertion }
  if only_inserts(after, before) { :deletion } else { :replacement }
}

// A step begins wherever text starts to be taken away, so that Undo goes back to its fullest.
pub table joins(previous: Edit, next: Edit) -> Bool {
  _         | :insertion => true
  :deletion | :deletion  => true
  _         | _          => false
}

fn only_inserts(before: [u8], after: [u8]) -> Bool {
  if after.size < before.size { return false }
  var same = 0
  while same < before.size and before[same] == after[same] { same += 1 }
  after.ends_with(before[same..])
}

expect Edit.between("We agree.", "We can’t agree.") == :insertion
expect Edit.between("We can’t agree.", "We agree.") == :deletion
expect Edit.between("We agree.", "We object.") == :replacement

// Checks the user's labels, and finds each group's.
import ./names { Names }

// Gives a group a label, such as its store or year. Saying so twice is the same as saying it once.
pub data GroupLabel { group: Text, label: Text }

pub type LabelFlaw = no_label | several_labels

// A group that doesn't have exactly one label.
pub data InvalidLabels { group: Text, flaw: LabelFlaw }

pub InvalidLabels is Shown {
  fn text(self) -> Text {
    problem = match @flaw {
      :no_label => "no label"
      :several_labels => "several labels"
    }

    "the group \"{@group}\" has {problem}, but every group needs exactly one"
  }
}

// Returns the label of each of these groups. Labels for any others are ignored.
pub fn of_groups(labels: [GroupLabel], groups: Names) -> List<Text> fails InvalidLabels {
  var first_label = Map<Text, Text>(), disputed = Set<Text>()
  for given in labels {
    if first_label.get_or_insert(given.group, given.label) != given.label {
      disputed.add(given.group)
    }
  }

  var found = List<Text>()
  for id in 0..groups.count() {
    group = groups.name(u32(id))
    if disputed.has(group) { fail InvalidLabels { group, flaw: :several_labels } }
    found.push(first_label.get(group) else fail InvalidLabels { group, flaw: :no_label })
  }

  found
}

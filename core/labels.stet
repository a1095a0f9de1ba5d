// Checks the user's labels, and finds each group's.
import ./names { Names }

// Gives a group a label, such as its store or year. Saying so twice is the same as saying it once.
pub data GroupLabel { group: Text, label: Text }

pub type LabelFlaw = no_label | several_labels

// A group that doesn't have exactly one label.
pub data InvalidLabels { group: Text, flaw: LabelFlaw }

pub InvalidLabels is Shown {
  fn text(self) -> Text {
    problem = match @flaw {
      :no_label => "no label"
      :several_labels => "several labels"
    }

    "the group \"{@group}\" has {problem}, but every group needs exactly one"
  }
}

// Returns the label of each of these groups. Labels for any others are ignored.
pub fn of_groups(labels: [GroupLabel], groups: Names) -> List<Text> fails InvalidLabels {
  claim succeeds == every group in groups.all() { has_one(labels, group) }
  claim if succeeds {
    result.size == groups.count()
      and every at, label in result { gives(labels, groups.all()[at], label) }
  }

  claim if fails InvalidLabels(refusal) {
    groups.all().has(refusal.group)
      and has_flaw(labels, refusal.group, refusal.flaw)
      and every group in groups.all() { group >= refusal.group or has_one(labels, group) }
  }

  var first_label = Map<Text, Text>(), disputed = Set<Text>()
  for at, given in labels {
    invariant every group: Text {
      if first_label.get(group) is some(label) {
        gives(labels[..at], group, label)
      } else {
        has_flaw(labels[..at], group, :no_label)
      }
    }

    invariant every group: Text {
      disputed.has(group) == has_flaw(labels[..at], group, :several_labels)
    }

    if first_label.get_or_insert(given.group, given.label) != given.label {
      disputed.add(given.group)
    }
  }

  var found = List<Text>()
  for id in 0..groups.count() {
    invariant every group in groups.all()[..id] { has_one(labels, group) }
    invariant found.size == id
      and every at, label in found { gives(labels, groups.all()[at], label) }

    group = groups.name(u32(id))
    if disputed.has(group) { fail InvalidLabels { group, flaw: :several_labels } }
    found.push(first_label.get(group) else fail InvalidLabels { group, flaw: :no_label })
  }

  found
}

// The rest of this file is only for proofs.

pub spec fn gives(labels: [GroupLabel], group: Str, label: Str) -> Bool {
  any given in labels { given.group == group and given.label == label }
}

pub spec fn has_flaw(labels: [GroupLabel], group: Str, flaw: LabelFlaw) -> Bool {
  match flaw {
    :no_label => every given in labels { given.group != group }
    :several_labels => any a in labels {
      any b in labels { a.group == group and b.group == group and a.label != b.label }
    }
  }
}

pub spec fn has_one(labels: [GroupLabel], group: Str) -> Bool {
  not has_flaw(labels, group, :no_label) and not has_flaw(labels, group, :several_labels)
}

// Picks items out by their labels, such as fragments by their group, or links by their knot.

// These are all the items that have the label, and no others.
pub spec fn are_those_labeled(items: [Int], label: Int, labels: [Int]) -> Bool {
  (every item in items { 0 <= item < labels.size and labels[item] == label })
    and every item, each in labels { each != label or items.has(item) }
}

// `labels` has each item's label. An item is known by its index there.
pub fn items_labeled(label: Int, labels: [Int]) -> List<Int> {
  claim are_those_labeled(result, label, labels)

  var items = List<Int>()
  for item, each in labels {
    if each == label { items.push(item) }
  }

  items
}

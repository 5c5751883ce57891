// A student's own list of insertions and deletions, as given by --steps and --from.
import ./problems { Change }
import ./tree { Tree, in_order, is_avl, is_search_tree }

const max_items = 200
const max_digits = 3
const separators = ascii_set(" ,")

pub type Assignment { pub readonly start: Tree, pub readonly steps: List<Change> }
  claim is_search_tree(@start) and is_avl(@start)
  claim 1 <= @steps.size <= max_items

// Whether the value is in the tree after these steps, going by the list alone.
pub spec fn is_left(value: Int, start: Tree, steps: [Change]) -> Bool {
  last = steps.last() else return in_order(start).has(value)
  match last {
    :insert(new) if new == value => true
    :delete(gone) if gone == value => false
    else => is_left(value, start, steps[..steps.size - 1])
  }
}

table Source | option: LogLine | item: LogLine {
  start      | "--from"        | "--from value"
  steps      | "--steps"       | "step"
}

table Flaw      | reason: LogLine {
  not_a_value   | "isn't a value of one to three digits"
  not_a_step    | "isn't a value of one to three digits, or d and such a value"
  already_there | "inserts a value that's in the tree by then"
  not_there     | "deletes a value that isn't in the tree by then"
}

pub type Mistake =
  | wrong_length(Source, items: Size)
  // Items are numbered from 1.
  | bad_item(Source, number: Int, text: Text, Flaw)
  | unbalanced_start

pub fn Mistake.message(self) -> LogLine {
  match self {
    :wrong_length(source, items) => "{source.option} takes 1 to {max_items} items, not {items}"
    :bad_item(source, number, text, flaw) => "{source.item} {number} ({text}) {flaw.reason}"
    :unbalanced_start => "--from gives a tree that isn't balanced"
  }
}

pub fn parse(from: Str?, steps: Str) -> Assignment fails Mistake {
  start = if from is some(values) { parse_start(values) } else { Tree.empty }
  Assignment { steps: parse_steps(steps, start), start }
}

fn parse_start(list: Str) -> Tree {
  claim if succeeds { is_search_tree(result) and is_avl(result) }

  var tree = Tree.empty
  for at, text in items_of(list, :start) {
    value = parse_value(text) else fail Mistake.bad_item(:start, at + 1, text, :not_a_value)
    if tree.values().has(value) { fail Mistake.bad_item(:start, at + 1, text, :already_there) }
    tree = tree.inserted(value)
  }

  if not tree.is_balanced() { fail Mistake.unbalanced_start }
  tree
}

// Each step is checked in full before the next, so that the first bad one is named.
fn parse_steps(list: Str, start: Tree) -> List<Change> {
  var steps = List<Change>(), present = Set.of(start.values())
  for at, text in items_of(list, :steps) {
    step = parse_step(text) else fail Mistake.bad_item(:steps, at + 1, text, :not_a_step)
    match step {
      :insert(value) => {
        if present.has(value) { fail Mistake.bad_item(:steps, at + 1, text, :already_there) }
        present.add(value)
      }
      :delete(value) => {
        if not present.has(value) { fail Mistake.bad_item(:steps, at + 1, text, :not_there) }
        present.swap_remove(value)
      }
    }

    steps.push(step)
  }

  steps
}

fn items_of(list: Str, source: Source) -> List<Str> {
  items = list.split_in(separators).filter(item => not item.is_empty())
  if not 1 <= items.size <= max_items { fail Mistake.wrong_length(source, items.size) }
  items
}

fn parse_step(text: Str) -> Change? {
  if text.strip_prefix("d") is some(digits) { return :delete(try parse_value(digits)) }
  :insert(try parse_value(text))
}

fn parse_value(text: Str) -> Int? {
  if text.size <= max_digits { text.parse_digits(10) } else { none }
}

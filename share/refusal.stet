// Why a sheet refuses a change, and how that's put to the person who made it.
import ./direction
import ./item { Item, max_items }

// Each item in a `circular` list waits for the next, and the last for the first. The items that are
// `in_the_way` of a removal each have a link to the `removed` one that can't be handed on.
pub type Refusal =
  | circular(List<Item>)
  | broken_link
  | full
  | in_the_way(removed: Item, items: List<Item>)
  | done
  | before_start

pub fn Refusal.message(self) -> Text {
  match self {
    :circular(items) => loop_message(items.map(quoted))
    :broken_link => "Something that this links to is no longer on the run sheet. Choose again."
    :full => "A run sheet can have up to {max_items} tasks and fixed moments."
    :in_the_way(removed, items) => in_the_way_message(removed, items)
    :done => "Take back its report first."
    :before_start => "A fixed moment can't be done before its start."
  }
}

fn in_the_way_message(removed: Item, items: [Item]) -> Text {
  names = items.map(quoted).join(", ")
  remedy: Text = "This can't be removed yet. Its link has to be taken off {names} first."

  // Nothing is ever relinked around a fixed moment, so there's no more to explain.
  if removed.is_fixed() { remedy } else { remedy + why_not_relinked(items) }
}

fn why_not_relinked(items: [Item]) -> Text {
  var reasons = ""
  if items.any(item => item.can_be_pushed()) {
    reasons.add(" You can't relink someone else's task.")
  }

  if items.any(item => item.is_done_task()) {
    reasons.add(" A done task can't be relinked until its report is taken back.")
  }

  reasons
}

fn loop_message(names: [Text]) -> Text {
  [first, _, ..] = names else return "That would make a loop, since nothing can wait for itself."
  chain = names[1..].join(", which waits for ")
  "That would make a loop: {first} waits for {chain}, which waits for {first}."
}

fn quoted(item: Item) -> Text { direction.quoted(item.title()) }

// Each caller, with the people whom they have to phone.
import avatar { Avatar }
import icons { Icon }
import extra/tree_view { Item }
import ../../src/board { Person }

pub view CallingTree(people: List<Person>, on.open: Text) {
  live items = caller_items(people)
  live caller_ids = @items.map(item => item.id)

  // It remembers which are folded, so that a new caller's list shows as soon as they volunteer.
  var folded: List<Text> = []
  live unfolded = @caller_ids.filter(id => not @folded.has(id))

  <section>
    <hgroup>
      <h2>"Calling tree"</h2>
      call_count = @items.sum(item => item.children.size)
      <p>
        "{@items.size.with_noun("caller has", "callers have")} {call_count.with_noun("person", "people")} to phone."
      </p>
    </hgroup>
    if @items.is_empty() {
      <p class="empty">"Nobody is available to make calls."</p>
    } else {
      <tree_view.Tree
        items={@items}
        label="Calling tree"
        class="calling-tree"
        open={@unfolded}
        selects_branches={true}
        on.open={@folded = @caller_ids.filter(id => not value.has(id))}
        on.select={on.open(value)}
      >
        view text(row) {
          if row.depth == 0 {
            <Avatar name={row.label}/>
          } else {
            <Icon name={icons.corner_down_right} class="twig"/>
          }
          <span class="tree-name" class.is-caller={row.depth == 0}>{row.label}</span>
          <small class="muted tree-detail">{row.detail}</small>
        }
      </tree_view.Tree>
    }
  </section>
}

// Callers who have nothing to do come last.
fn caller_items(people: [Person]) -> List<Item> {
  var lists = Map<Text, List<Item>>()
  for person in people {
    caller_id = person.caller_id else continue
    lists.get_or_insert(caller_id, [])
      .push(Item { id: person.id, label: person.name, detail: detail_of(person) })
  }

  var items = List<Item>()
  for caller in people.filter(person => person.is_caller) {
    children = lists.get(caller.id) else []
    items.push(Item {
      id: caller.id,
      label: caller.name,
      detail: children.size.with_noun("call", "calls"),
      children,
    })
  }

  items.sorted_by(item => item.children.is_empty())
}

fn detail_of(person: Person) -> Text {
  if person.tries == 0 { return person.branch }
  "{person.branch} · {person.tries.with_noun("try", "tries")}"
}

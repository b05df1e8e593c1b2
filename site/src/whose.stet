// Draws whose a child is, in the words of share/namesake.stet.
import icons { Icon }
import ../../share/namesake
import ../../src/sailors { Overview, Sailor }

pub fn child_of(sailor: Sailor) -> namesake.Child {
  parents = sailor.parents.map(parent => namesake.Parent { name: parent.name, email: parent.email })
  namesake.Child { id: sailor.id, name: sailor.name, parents, enrollment: sailor.enrollment }
}

// Says whose a child is, if another has the same name.
pub view Whose(sailor: Sailor, overview: Overview) {
  if child_of(sailor).caption(overview.namesakes) is some(caption) {
    <small class="namesake">{caption}</small>
  }
}

const namesakes_shown = 3

// Lists the others of this child's name, since a new child may be a copy of one, with a higher
// limit. Anyone can register a namesake, and listing them all under each other would slow the
// board.
pub view Namesakes(sailor: Sailor, overview: Overview) {
  var shows_all = false
  live others = others_named_like(sailor, overview)
  live count = if @shows_all { @others.size } else { min(@others.size, namesakes_shown) }

  for other in @others[..@count] {
    <small class="namesake other">
      <Icon name={icons.triangle_alert}/>
      {child_of(other).as_namesake().sentence()}
    </small>
  }
  if @count < @others.size {
    <button class="link" on.click={@shows_all = true}>
      "Show {@others.size - @count} more of that name"
    </button>
  }
}

fn others_named_like(sailor: Sailor, overview: Overview) -> List<Sailor> {
  group = Set.of(overview.namesakes.first_where(ids => ids.has(sailor.id)) else return [])
  others = overview.sailors.filter(other => other.id != sailor.id and group.has(other.id))
  others.sorted_by(other => namesake.comes_last(other.enrollment))
}

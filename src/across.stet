// Makes room between the neighbors on a line.
import ./text { Fragment }
import ./tree { Tree }

// Moves fragments to the right until the outlines that end or begin between two neighbors fit in
// the space there. The rest of the line moves along, so no space gets narrower.
pub fn spread(fragments: [Fragment], tree: Tree) -> List<Fragment> {
  var moved = List<Fragment>(), shift = 0
  for at, fragment in fragments {
    if at > 0 and fragments[at - 1].line == fragment.line {
      space = fragment.x - fragments[at - 1].box().right
      shift += max(0, tree.padding_before(at) - space)
    } else {
      shift = 0
    }

    moved.push(Fragment { ..fragment, x: fragment.x + shift })
  }

  moved
}

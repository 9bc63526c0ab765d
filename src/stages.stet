// Divides a map at its points of no return.
import graph { Graph }
import ./atlas { Atlas }
import ./world { RoomId }

// Rooms are in one stage if passages lead from each to the other, whatever those ask her to hold.
// No passage leads to an earlier stage.
pub type Stages { of_room: SideTable<RoomId, Size> }

pub fn Stages.new(atlas: Atlas) -> Stages {
  rooms = Graph.of(atlas.exits.items, (edges, exits) => {
    for exit in exits { edges.add(Int(exit.to)) }
  })

  // The library numbers a component above those that it leads to.
  components = rooms.strongly_connected_components()
  Stages {
    of_room: SideTable {
      items: components.labels.map(label => Size(components.count - Int(label))),
    },
  }
}

pub fn Stages.of(self, room: RoomId) -> Size { @of_room[room] }

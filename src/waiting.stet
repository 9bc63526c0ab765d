// Moves that the runner can't make yet. Each waits for one thing that she lacks, so that a find
// only brings back the moves that it may have opened, however many others are locked.
import ./world { Amount, ItemId, Move, World }

pub data Wait { move: Move, lacks: Amount }

// It has a heap for each of the World's items.
pub type Waiting { by_item: List<Heap<Wait>> }
  claim every waits in @by_item { is_heap(waits.items(), needs_fewer) }

fn needs_fewer(a: Wait, b: Wait) -> Bool { a.lacks.count < b.lacks.count }

pub spec fn Waiting.has(self, wait: Wait) -> Bool {
  @by_item.get(Int(wait.lacks.item)) is some(waits) and waits.items().has(wait)
}

pub fn Waiting.new(world: World) -> Waiting {
  Waiting { by_item: world.items.map(_ => Heap<Wait>()) }
}

pub fn Waiting.add(edit self, wait: Wait) {
  claim @has(wait)
  claim every other: Wait { not (old self).has(other) or @has(other) }

  @by_item[Int(wait.lacks.item)].push(wait, needs_fewer)
}

// Puts each move that was waiting for no more than `count` of the item in `ready`.
pub fn Waiting.release(edit self, item: ItemId, count: Int, edit ready: List<Move>) {
  claim every move in old ready { ready.has(move) }
  claim every wait: Wait {
    if (old self).has(wait) {
      ready.has(wait.move) or (@has(wait) and (wait.lacks.item != item or wait.lacks.count > count))
    }
  }

  edit waits = @by_item[Int(item)]
  while waits.peek() is some(first) and first.lacks.count <= count {
    ready.push(first.move)
    waits.pop(needs_fewer)
  }
}

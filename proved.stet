// A law about a whole transaction. This file is only here for its proof, and users can't import it.

import ./change { Change, is_in_key_order, last_write }
import ./order { KeyOrder }
import ./overlay { Overlay, Savepoint }

// A rollback or a release names an open savepoint by its place, counting from the oldest.
pub type Step = put(Int, Int) | delete(Int) | savepoint | rollback(Size) | release(Size)

data Opened { savepoint: Savepoint<Int, Int>, write_count: Size }

pub data Outcome { change_set: List<Change<Int, Int>>, surviving: List<Change<Int, Int>> }

// Takes any steps and commits, while keeping a plain list of the writes that survive. No open
// savepoint is refused, and the change set does to each key what those writes would.
pub fn run_transaction(order: KeyOrder<Int>, steps: [Step]) -> Outcome {
  proved require order.is_valid()
  claim succeeds and is_in_key_order(result.change_set, order)
  claim if succeeds {
    every key: Int {
      last_write(result.change_set, key, order) == last_write(result.surviving, key, order)
    }
  }

  var edits = Overlay<Int, Int>.new(order.is_before)
  var surviving = List<Change<Int, Int>>(), opened = List<Opened>()
  for step in steps {
    invariant identical(edits.key_order(), order)
    invariant every key: Int { edits.change_of(key) == last_write(surviving, key, order) }
    invariant every each in opened {
      edits.is_open(each.savepoint) and each.write_count <= surviving.size
    }

    invariant every each in opened {
      every key: Int {
        edits.saved_change_of(each.savepoint, key)
          == last_write(surviving[..each.write_count], key, order)
      }
    }

    invariant every later, inner in opened {
      every outer in opened[..later] {
        outer.savepoint.is_outside(inner.savepoint) and outer.write_count <= inner.write_count
      }
    }

    match step {
      :put(key, value) => {
        edits.put(key, value)
        surviving.push(:put(key, value))
      }
      :delete(key) => {
        edits.delete(key)
        surviving.push(:delete(key))
      }
      :savepoint =>
        opened.push(Opened { savepoint: edits.savepoint(), write_count: surviving.size })
      :rollback(place) => {
        target = opened.get(place) else continue
        edits.rollback(target.savepoint)
        surviving.truncate(target.write_count)
        opened.truncate(place + 1)
      }
      :release(place) => {
        target = opened.get(place) else continue
        edits.release(target.savepoint)
        opened.truncate(place)
      }
    }
  }

  Outcome { change_set: edits.commit(), surviving }
}

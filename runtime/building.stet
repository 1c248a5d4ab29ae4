// The ops that build a value, and what the others do with one that was built.

part of machine

// Runs the op at `place`, and leaves it to `run_op` if the words in its registers are enough.
fn Machine.run_any_op(edit self, op: Op, program: Program, world: World) -> Pause? fails Fault {
  spec first = (old @registers).get(op.left)
  spec second = (old @registers).get(op.right)
  spec is_plain = not op.builds() and not first.is_built() and not second.is_built()
  claim if is_plain and succeeds and result is none {
    effect = Effect {
      before: State { at: old @place.at, registers: old @registers.packed },
      after: State { at: @place.at, registers: @registers.packed },
      left: first,
      right: second,
      given: @registers.word_at(op.to),
    }

    is_right(effect, op, program, world)
  }

  // Whatever its operands are, only `stop` ends a script, and only a lookup waits or lists a key.
  claim if succeeds and result is some(pause) {
    if op.code is :stop { pause is :finished } else { op.code is :lookup and pause is :blocked }
  }

  claim op.code is :lookup or @requests == old @requests

  (left, right) = (@registers.get(op.left), @registers.get(op.right))
  match op.code {
    _ if op.builds() => @build(op, world.heap)
    :equal | :if_equal | :if_unequal if need_comparing(left, right) => {
      (one, other) = (@registers.item(op.left), @registers.item(op.right))
      is_equal = words.bool(one.contents(world.heap) == other.contents(world.heap))
      if op.code is :equal {
        @give(op, is_equal)
      } else {
        @branch(op, program, is_equal, op.code is :if_equal)
      }
    }
    :lookup if left.is_built() and left.tag is :text => return @look_up_built(op, program, world)
    :move if left.is_built() => @give_item(op, @registers.item(op.left))
    :field if left.is_built() =>
      @give_item(op, @registers.item(op.left).field(op.operand, world.heap))
    :size if left.is_built_list() => @give(op, words.int(@registers.list(op.left).size))
    :item if left.is_built_list() and right.tag is :int => {
      items = @registers.list(op.left)
      if not 0 <= right.bits < items.size { fail :no_such_item(right.bits) }
      @give_item(op, items.get(right.bits))
    }
    :open_list if left.is_built_list() => {
      @registers.put(op.right, @registers.item(op.left))
      @registers.set(op.left, words.int(0))
      @place.at += 1
    }
    :next_item if right.is_built_list() => {
      has_more = on_ints(:less, left, words.int(@registers.list(op.right).size))
      if has_more == words.bool(true) {
        @registers.set(op.left, words.int(left.bits + 1))
        @registers.put(op.to, @registers.list(op.right).get(left.bits))
      }

      @branch(op, program, has_more, false)
    }
    else => return @run_op(op, program, world)
  }

  none
}

// If it doesn't, and doesn't fault, the words that it leaves follow from those that it began with.
fn Machine.may_read_built(self, op: Op) -> Bool {
  match op.code {
    :move | :size | :open_list | :list | :record | :join | :append | :first => false
    // An op has register 0 in place of an operand that it doesn't use.
    :stop | :jump | :repeat | :emit => false
    :field | :sort | :lookup | :if_true | :if_false => @registers.get(op.left).is_built()
    :add | :subtract | :multiply | :divide | :remainder | :less | :at_most | :greater | :at_least
        | :equal | :item | :if_less | :if_at_most | :if_greater | :if_at_least | :if_equal
        | :if_unequal | :next_item | :next_number => {
      @registers.get(op.left).is_built() or @registers.get(op.right).is_built()
    }
  }
}

fn Machine.build(edit self, op: Op, heap: Heap) fails Fault {
  // Building changes no variable but the one that it's assigned to.
  claim if succeeds { @registers.keeps_all_but(old @registers, op.in_use, op.to) }

  value = @new_value(op, heap)
  @unswept += value.bulk(heap, edit @scales).weight
  if @unswept > bulk.max_weight {
    @registers.sweep(op.in_use)
    @unswept = 0
  }

  @give_item(op, value)
}

fn Machine.new_value(edit self, op: Op, heap: Heap) -> Item fails Fault {
  claim @registers.keeps_all_but(old @registers, op.in_use, op.to)

  match op.code {
    :list => built.list_of(@operands(op.left, op.operand), heap, edit @scales)
    :record => {
      values = @operands(op.left, heap.names(op.operand).size)
      built.record_of(op.operand, values, heap, edit @scales)
    }
    :join => built.join(@operands(op.left, op.operand), heap)
    :append => {
      last = @registers.item(op.right)

      // A list that nothing else holds grows in place.
      list = if op.to == op.left { @registers.take_item(op.left) } else { @registers.item(op.left) }
      built.append(list, last, heap, edit @scales)
    }
    :first => built.first(@registers.item(op.left), @registers.get(op.right), heap, edit @scales)
    :sort => built.sort(@registers.item(op.left), op.operand, heap, edit @scales)
    else => panic("that op builds nothing")
  }
}

// A built text has no id to compare.
fn need_comparing(left: Word, right: Word) -> Bool {
  left.tag is :text and right.tag is :text and (left.is_built() or right.is_built())
}

// A key that the heap has is looked up by its id, like any other. No ledger has one that it lacks.
fn Machine.look_up_built(edit self, op: Op, program: Program, world: World) -> Pause? fails Fault {
  proved require op.code is :lookup
  spec wanted = (old @registers).item(op.left).contents(world.heap)
  spec texts = world.heap.texts.all

  // It gives the answer for the equal text, and only calls a text new if there's no such one.
  claim if succeeds and result is none {
    any id in 0..texts.size {
      texts[id] == wanted
        and meaning.is_answer(
          @registers.word_at(op.to),
          Word { tag: :text, bits: id },
          op.operand,
          world,
        )
    }
  }

  claim if texts.has(wanted) {
    identical(@new_texts, old @new_texts)
  } else {
    succeeds and result is some(:blocked) and any at in 0..@new_texts.size {
      @new_texts.key_at(at) == wanted and @requests.has(Request.for_new_text(op.operand, at))
    }
  }

  key = @registers.item(op.left)
  text = key.contents(world.heap)
  if world.heap.texts.find(text) is some(id) {
    @registers.set(op.left, Word { tag: :text, bits: id })
    return @run_op(op, program, world)
  }

  @new_texts.add(text)
  position = @new_texts.position(text) else panic("it has just been added")
  @block_on(Request.for_new_text(op.operand, position), ledger.missing, world)
  :blocked
}

fn Machine.operands(self, first: Size, count: Size) -> List<Item> {
  List.filled_by(count, at => @registers.item(first + at))
}

fn Machine.give_item(edit self, op: Op, take result: Item) {
  @registers.put(op.to, result)
  @place.at += 1
}

// Drops what it has from the tasks that it has run.
pub fn Machine.forget(edit self) {
  @registers.sweep(in_use: 0)
  @scales = Scales.new()
}

// The cells whose grains are waiting to be asked whether they'd like to slide.

// `due` has the rest of this round, to be taken from the end, and `later` has the next round.
pub type Restless {
  pub readonly is_waiting: List<Bool>,
  pub readonly due: List<Int> = [],
  later: List<Int> = [],
}
  // A cell that's marked as waiting isn't added again, so it has to be in one of the lists.
  claim every cell, is_marked in @is_waiting {
    if is_marked { @due.has(cell) or @later.has(cell) }
  }

pub fn Restless.new(cell_count: Size) -> Restless {
  Restless { is_waiting: List.filled(cell_count, false) }
}

pub fn Restless.add(edit self, cell: Int) {
  claim @due == old @due
  claim @is_waiting.size == old @is_waiting.size
  claim every other, was_waiting in old @is_waiting {
    @is_waiting[other] == (was_waiting or other == cell)
  }

  if @is_waiting[cell] { return }
  @is_waiting[cell] = true
  @later.push(cell)
}

// The lowest grains go first, to make room for those above.
pub fn Restless.begin_round(edit self) {
  claim @is_waiting == old @is_waiting
  claim every cell, is_marked in @is_waiting {
    if is_marked { @due.has(cell) }
  }

  @due.append(replace(edit @later, []))
  @due.sort()
}

// Call this once the last cell that's due has had its turn.
pub fn Restless.cross_off(edit self) {
  require not @due.is_empty()
  spec done = old @due[@due.size - 1]
  claim old @due == @due + [done]
  claim @is_waiting.size == old @is_waiting.size
  claim every cell, was_waiting in old @is_waiting {
    @is_waiting[cell] == (was_waiting and cell != done)
  }

  cell = @due.pop() else never
  @is_waiting[cell] = false
}

// The steps behind the claims in ledger.stet.
part of ledger

spec fn count_with(batches: [Batch], symbols: Table, cause: Cause) -> Int {
  batches.sum(batch => if plain_cause(symbols, batch.stack.addresses) == cause {
    batch.count
  } else {
    0
  })
}

proof fn batches_are_what_waited(
  batches: [Batch],
  waiting: WaitingArea,
  release: Release,
  symbols: Table,
  cause: Cause,
) {
  require is_permutation(batches.map(batch => batch.stack), waiting.stacks_of(release))
  require every batch in batches { batch.count == waiting.count_of(batch.stack) }
  claim count_with(batches, symbols, cause) == waiting_with(waiting, release, symbols, cause)

  permutation_sum(
    batches.map(batch => batch.stack),
    waiting.stacks_of(release),
    stack => if plain_cause(symbols, stack.addresses) == cause {
      waiting.count_of(stack)
    } else {
      0
    },
  )
}

part of word_set

// All the runs that end before the address at `done` have been listed.
spec fn has_runs_before(regions: [(u64, Size)], addresses: [u64], done: Int) -> Bool {
  start = run_start(regions, regions.size)
  are_runs(regions, addresses)
    and start <= done <= addresses.size
    and (done < addresses.size or start == done)
    and every k in start..done { region_of(addresses[k]) == region_of(addresses[done]) }
}

proof fn one_more_run(batch: Batch, run: Size) {
  require run < batch.regions.size

  spec start = run_start(batch.regions, run)
  spec end = batch.regions[run].1
  claim every address: u64 {
    lists_word(batch.addresses[..end], address)
      == (lists_word(batch.addresses[..start], address)
        or (region_of(address) == batch.regions[run].0
          and batch.words[start..end].has(word_of(address))))
  }
}

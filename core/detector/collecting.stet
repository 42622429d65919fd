// Collects the sites and the names of locks that nothing uses any longer.
part of detector

// This has to be the last step of an event, when every name in use has been stored.
inline fn Detector.collect_sites_if_due(edit self) {
  claim identical(self, Detector { ..old self, marks: @marks })

  if @marks.sites.is_collection_due() { @collect_sites() }
}

fn Detector.collect_sites(edit self) {
  claim identical(self, Detector { ..old self, marks: @marks })

  spec before = @ledger()
  var survivors = @marks.sites.no_survivors()
  @each_held(held => @marks.sites.keep_held(held, edit survivors))

  // Most programs spill no marks, and so are spared a look at every word.
  if @marks.sites.has_made_sites {
    @shadow.keep_marks(@marks, edit survivors)
    @atomics.keep_marks(@marks, edit survivors)
  }

  @findings.keep_locks(@marks.sites, edit survivors)
  @marks.sites.sweep(survivors)
  proof ledger_continues(before, @ledger())
}

fn Detector.each_held(self, action: fn(Held)) {
  @shadow.each_held(action)
  @atomics.each_held(action)
  @locks.each_held(action)
  @threads.each_held(action)
}

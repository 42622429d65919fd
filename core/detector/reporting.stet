// Turns the marks that an access races with into reports.
part of detector

// Files a race between the current access and each of its rivals.
fn report(
  edit findings: Findings,
  word: Word,
  current: Rival,
  rivals: [Rival],
  threads: Threads,
  marks: Marks,
) {
  proved require threads.is_tidy()
  claim has_filed(findings, old findings, word, current, rivals, threads, marks)
  claim if (old findings).is_spelled_by(marks.sites) { findings.is_spelled_by(marks.sites) }

  instruction = marks.instruction(current.trace.mark)
  for done, rival in rivals {
    invariant has_filed(findings, old findings, word, current, rivals[..done], threads, marks)
    invariant if (old findings).is_spelled_by(marks.sites) { findings.is_spelled_by(marks.sites) }

    if not findings.lacks(word, marks.instruction(rival.trace.mark), instruction) { continue }
    earlier = describe(rival, threads, marks)
    findings.add(Clash { word, earlier, later: describe(current, threads, marks) }, marks.sites)
  }
}

fn describe(rival: Rival, threads: Threads, marks: Marks) -> Party {
  proved require threads.is_tidy()
  claim describes(result.side(), rival, threads, marks)
  claim marks.sites.spells(result.held, result.path)

  held = marks.held(rival.trace)
  marks.sites.check_name(held)
  Party {
    thread: threads.owner_of(marks.stamp(rival.trace.mark)),
    kind: rival.kind,
    instruction: marks.instruction(rival.trace.mark),
    held,
    path: proof_only(marks.sites.path_of(held)),
  }
}

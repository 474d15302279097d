// Steps for the proofs in parade.stet and its parts.
part of parade

proof fn departures_are_kept(given: [Ruling], id: Id) {
  claim if every ruling in given { ruling.group != id or ruling.verdict is :corrected } {
    given.filter(ruling => ruling.group != id).filter(ruling => ruling.verdict is not :corrected)
      == given.filter(ruling => ruling.verdict is not :corrected)
  }
}

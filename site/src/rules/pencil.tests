test "each note mends its rift in its last verse, and no sooner" {
  for rift in Rift.all {
    cues = cues_for(rift)
    expect perform(cues).is_mended(rift)
    expect not perform(cues[..cues.size - 1]).is_mended(rift)
  }
}

part of rerouting

// Adding a place and then removing it gives back the stretch that it was on.
pub proof fn joining_undoes_dividing(whole: Stretch) {
  spec parts = halves(whole)
  claim if whole.smoothing * 2 <= whole.travel { joined(parts.0, parts.1) == whole }

  if whole.smoothing * 2 > whole.travel { return }

  // Two smoothings that add up to about √2 times the old one come nearer to its spread than halfway
  // to the next smoothing's, and the pair that's chosen is no further off.
  spec wanted = spread(whole.smoothing)
  spec chosen = spread(parts.0.smoothing) + spread(parts.1.smoothing)
  spec sum = whole.smoothing * 7 / 5
  spec near = spread(sum / 2) + spread(sum - sum / 2)
  prove (near - wanted).abs() <= whole.smoothing by { cases whole.smoothing }
  prove beats(chosen, near, wanted)
  prove (chosen - wanted).abs() <= whole.smoothing
  spec back = joined(parts.0, parts.1).smoothing
  prove beats(spread(back), wanted, chosen)
  prove back == whole.smoothing by { cases whole.smoothing }
}

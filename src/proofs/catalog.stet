// Why cutting a sorted list of storms into runs gives each year one season.
part of catalog

proof fn runs_keep_counts(storms: [Storm], number: Int) {
  spec runs = storms.chunks_by(storm => storm.year)
  claim runs.sum(own => times_in(own, number)) == times_in(storms, number)

  decreases storms.size

  if storms.size > 0 { runs_keep_counts(storms[runs[0].size..], number) }
}

proof fn runs_rise(storms: [Storm]) {
  require every j in 0..storms.size {
    every i in 0..j { storms[i].year <= storms[j].year }
  }

  spec runs = storms.chunks_by(storm => storm.year)
  claim every own in runs { own[0].year >= storms[0].year }
  claim every j in 0..runs.size {
    every i in 0..j { runs[i][0].year < runs[j][0].year }
  }

  decreases storms.size

  if storms.size > 0 { runs_rise(storms[runs[0].size..]) }
}

proof fn seasons_keep_counts(seasons: [Season], groups: [List<Storm>], number: Int) {
  require seasons.size == groups.size
  require every i, season in seasons { is_permutation(season.storms, groups[i]) }
  claim seasons.sum(season => times_in(season.storms, number))
    == groups.sum(own => times_in(own, number))
  decreases seasons.size

  if seasons.size > 0 {
    last = seasons.size - 1
    seasons_keep_counts(seasons[..last], groups[..last], number)
    prove times_in(seasons[last].storms, number) == times_in(groups[last], number)
  }
}

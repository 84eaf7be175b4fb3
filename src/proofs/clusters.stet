part of clusters

spec fn is_next_run(rules: Rules, typed: [Code], clusters: [Cluster], next: NextRun?) -> Bool {
  if next is some(run) {
    has_repair(clusters)
      and run.saved.codes == saved_form(typed, clusters)
      and are_left_by(typed, clusters, run.saved.clusters)
      and lasting_cuts(rules, run.saved.codes) returns _
      and run.cuts == lasting_cuts(rules, run.saved.codes)
  } else {
    clusters.size == 1
      or not has_repair(clusters)
      or verdict.is_correct(rules, saved_form(typed, clusters))
  }
}

proof fn nothing_moves(rules: Rules, typed: [Code], clusters: [Cluster], count: Int) {
  require are_clusters_of(rules, typed, clusters), 0 <= count <= clusters.size
  require every cluster in clusters { cluster.verdict is not some(:repair(_, _)) }
  decreases count
  claim saved_form(typed, clusters[..count])
    == typed[..if count == 0 { 0 } else { clusters[count - 1].end }]

  if count > 0 { nothing_moves(rules, typed, clusters, count - 1) }
}

proof fn correct_text_has_no_verdicts(rules: Rules, codes: [Code], clusters: [Cluster]) {
  require are_clusters_of(rules, codes, clusters), verdict.is_correct(rules, codes)
  claim every cluster in clusters { cluster.verdict is none } by {
    verdict.part_of_correct_text_is_correct(rules, codes, cluster.start, cluster.end)
  }
}

// Why splitting the saved characters again finds only the doubts that were left.
part of clusters

// Each verdict in `again` is a doubt that `first` left, where its repairs moved that to.
pub spec fn are_left_by(typed: [Code], first: [Cluster], again: [Cluster]) -> Bool {
  every later in again {
    later.verdict is none or any at, cluster in first {
      cluster.verdict is not some(:repair(_, _))
        and later.verdict == cluster.verdict
        and later.start == saved_form(typed, first[..at]).size
    }
  }
}

pub proof fn a_second_split_finds_nothing_new(rules: Rules, typed: [Code], saved: [Code]) {
  require split(rules, typed) returns _, saved == saved_form(typed, split(rules, typed))
  require split(rules, saved) returns _
  claim are_left_by(typed, split(rules, typed), split(rules, saved))

  spec (clusters, again) = (split(rules, typed), split(rules, saved))
  if not has_repair(clusters) {
    prove every at, cluster in clusters {
      cluster.start == saved_form(typed, clusters[..at]).size
    } by {
      nothing_moves(rules, typed, clusters, at)
    }
  } else if verdict.is_correct(rules, saved) {
    correct_text_has_no_verdicts(rules, saved, again)
  } else {
    // The first split has already made the second, and compared its doubts.
    prove clusters.size != 1
    spec first = Run(rules, typed, lasting_cuts(rules, typed))
    prove first.clusters == clusters
    spec foreseen = Run(rules, saved, lasting_cuts(rules, saved)).clusters
    prove first.next is some(next) and flawed(foreseen) == flawed(next.saved.clusters)
    prove every cluster in foreseen { cluster.verdict is none or flawed(foreseen).has(cluster) }
    prove are_left_by(typed, clusters, foreseen)
    prove not has_repair(foreseen)
  }
}

pub proof fn clusters_never_overlap(rules: Rules, codes: [Code], clusters: [Cluster]) {
  require are_clusters_of(rules, codes, clusters)
  claim every later, cluster in clusters {
    every earlier in 0..later { clusters[earlier].end <= cluster.start }
  }
}

spec fn is_next_run(rules: Rules, typed: [Code], clusters: [Cluster], next: NextRun?) -> Bool {
  if next is some(run) {
    has_repair(clusters)
      and run.saved.codes == saved_form(typed, clusters)
      and are_left_by(typed, clusters, run.saved.clusters)
      and lasting_cuts(rules, run.saved.codes) returns _
      and run.cuts == lasting_cuts(rules, run.saved.codes)
  } else {
    clusters.size == 1
      or not has_repair(clusters)
      or verdict.is_correct(rules, saved_form(typed, clusters))
  }
}

proof fn nothing_moves(rules: Rules, typed: [Code], clusters: [Cluster], count: Int) {
  require are_clusters_of(rules, typed, clusters), 0 <= count <= clusters.size
  require every cluster in clusters { cluster.verdict is not some(:repair(_, _)) }
  decreases count
  claim saved_form(typed, clusters[..count])
    == typed[..if count == 0 { 0 } else { clusters[count - 1].end }]

  if count > 0 { nothing_moves(rules, typed, clusters, count - 1) }
}

proof fn correct_text_has_no_verdicts(rules: Rules, codes: [Code], clusters: [Cluster]) {
  require are_clusters_of(rules, codes, clusters), verdict.is_correct(rules, codes)
  claim every cluster in clusters { cluster.verdict is none } by {
    verdict.part_of_correct_text_is_correct(rules, codes, cluster.start, cluster.end)
  }
}

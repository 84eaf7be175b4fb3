// Cuts a run of Thai into clusters, and judges each.
//
// A cluster is a character and its marks. Neighbors are one cluster only where a whole lookalike or
// doubtful sequence runs across them, as typed or at some step of their repair.
import ./cuts { are_cuts_of, lasting_cuts, may_cut }
import ./rules { Rules }
import ./thai { Code }
import ./verdict { Verdict }

part proofs/clusters

// The characters from `start` up to `end`. There's no verdict if they're correct.
pub data Cluster { start: Size, end: Size, verdict: Verdict? } where start < end

// They have all of the characters in order, and each has the verdict on its own.
pub spec fn are_clusters_of(rules: Rules, codes: [Code], clusters: [Cluster]) -> Bool {
  clusters.size > 0
    and clusters[clusters.size - 1].end == codes.size
    and every at, cluster in clusters {
      cluster.start == (if at == 0 { 0 } else { clusters[at - 1].end })
        and cluster.end <= codes.size
        and (at == 0 or may_cut(rules, codes, cluster.start))
        and verdict.is_judged(rules, codes[cluster.start..cluster.end], cluster.verdict)
    }
}

pub fn split(rules: Rules, codes: [Code]) -> List<Cluster> {
  claim are_clusters_of(rules, codes, result)

  Run { clusters, next } = Run(rules, codes, lasting_cuts(rules, codes))

  // Very rarely, joining a doubt to a repair makes the whole repairable, and that new repair would
  // complete a sequence in the next run. As one cluster, they're either all repaired or all left.
  if next?.finds_something_new(rules) == true { judge_each(rules, codes, []) } else { clusters }
}

// The clusters that one run finds, and what saving their repairs would leave for the next.
type Run { clusters: List<Cluster>, next: NextRun? }

// A doubt is saved as it was typed, so a repair beside it can still complete a sequence in the next
// run. Such neighbors are joined, until that run would keep every cut.
fn Run.new(rules: Rules, codes: [Code], take cuts: List<Size>) -> Run {
  proved require are_cuts_of(rules, codes, cuts)
  claim are_clusters_of(rules, codes, result.clusters)
  claim is_next_run(rules, codes, result.clusters, result.next)

  loop {
    clusters = judge_each(rules, codes, cuts)
    next = NextRun.after(rules, codes, clusters)
    if next is some(again) and has_review(clusters) { cuts = again.kept_cuts(clusters) }
    if cuts.size + 1 == clusters.size { return Run { clusters, next } }
  }
}

// How a run over the saved characters would begin.
type NextRun { saved: Saved, cuts: List<Size> }

// It's none where there plainly can't be anything new to find.
fn NextRun.after(rules: Rules, typed: [Code], clusters: [Cluster]) -> NextRun? {
  claim is_next_run(rules, typed, clusters, result)

  if clusters.size == 1 or not has_repair(clusters) { return none }
  saved = Saved(typed, clusters)
  if not has_review(clusters) and verdict.judge(rules, saved.codes) is none { return none }
  NextRun { cuts: lasting_cuts(rules, saved.codes), saved }
}

// The cuts between the earlier run's clusters that this one would make too.
fn NextRun.kept_cuts(self, earlier: [Cluster]) -> List<Size> {
  var is_cut = List.filled(@saved.codes.size, false), kept = List<Size>()
  for cut in @cuts { is_cut[cut] = true }
  for at in 1..earlier.size {
    if is_cut[@saved.clusters[at].start] { kept.push(earlier[at].start) }
  }

  kept
}

// Whether its findings would be anything but the doubts that the earlier run left.
fn NextRun.finds_something_new(self, rules: Rules) -> Bool {
  proved require are_cuts_of(rules, @saved.codes, @cuts)

  flawed(Run(rules, @saved.codes, @cuts).clusters) != flawed(@saved.clusters)
}

fn judge_each(rules: Rules, codes: [Code], cuts: [Size]) -> List<Cluster> {
  proved require are_cuts_of(rules, codes, cuts)
  claim are_clusters_of(rules, codes, result) and result.size == cuts.size + 1

  List.filled_by(cuts.size + 1, at => {
    start = if at == 0 { 0 } else { cuts[at - 1] }
    end = if at == cuts.size { codes.size } else { cuts[at] }
    Cluster { start, end, verdict: verdict.judge(rules, codes[start..end]) }
  })
}

// The clusters' characters, with their repairs made.
pub spec fn saved_form(typed: [Code], clusters: [Cluster]) -> [Code] {
  last = clusters.last() else return []
  saved_form(typed, clusters[..clusters.size - 1]) + last.saved_form(typed)
}

pub spec fn Cluster.saved_form(self, typed: [Code]) -> [Code] {
  if @verdict is some(:repair(_, codes)) {
    codes
  } else {
    typed[min(@start, typed.size)..min(@end, typed.size)]
  }
}

// Some characters with their repairs made, and what each of their clusters has become.
type Saved { codes: List<Code>, clusters: List<Cluster> }

fn Saved.new(typed: [Code], judged: [Cluster]) -> Saved {
  claim result.codes == saved_form(typed, judged) and are_left_by(typed, judged, result.clusters)

  var codes = List<Code>(), clusters = List<Cluster>()
  codes.reserve(typed.size)
  clusters.reserve(judged.size)
  for cluster in judged {
    start = codes.size
    if cluster.verdict is some(:repair(_, repaired)) {
      codes.extend(repaired)
      clusters.push(Cluster { start, end: codes.size, verdict: none })
    } else {
      codes.extend(typed[cluster.start..cluster.end])
      clusters.push(Cluster { start, end: codes.size, verdict: cluster.verdict })
    }
  }

  Saved { codes, clusters }
}

fn has_repair(clusters: [Cluster]) -> Bool {
  clusters.any(cluster => cluster.verdict is some(:repair(_, _)))
}

fn has_review(clusters: [Cluster]) -> Bool {
  clusters.any(cluster => cluster.verdict is some(:review(_)))
}

fn flawed(clusters: [Cluster]) -> List<Cluster> {
  clusters.filter(cluster => cluster.verdict is not none)
}

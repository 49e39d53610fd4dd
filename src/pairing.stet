// Chooses the live rules that needn't move, and pairs each with the desired rule that it is or
// stands for.
//
// There are two ways, and neither can replace the other. A diff is fast, but it has to be told
// which rule each stand-in is for. Scoring can choose that, but takes time and memory for every
// live rule with every desired one. They may also break a tie differently, so using one in place of
// the other could change a plan, and leave a run that stopped with --base off it.
import diff
import ./policy { Rule, names_of }
import ./temporary { is_copy, is_temporary }

// From a live rule's position to its desired rule's.
pub type Partners = Map<Size, Size>

pub fn pair_up(live: [Rule], desired: [Rule]) -> Partners {
  has_ambiguous_stand_in = live.any(rule => {
    is_temporary(rule, desired) and desired.count(wanted => is_copy(rule, wanted)) > 1
  })

  if has_ambiguous_stand_in { pair_by_score(live, desired) } else { pair_by_diff(live, desired) }
}

// ## By a diff

fn pair_by_diff(live: [Rule], desired: [Rule]) -> Partners {
  var partners = Partners()
  for change in diff.items(with_real_names(live, desired), desired) {
    if change is :same(from, to) { partners[from] = to }
  }

  partners
}

// Shows each stand-in that an earlier run left as the rule that it stands for, so that the merge
// uses it again. One whose rule is already above it has done its job, and is left to be removed.
fn with_real_names(live: [Rule], desired: [Rule]) -> List<Rule> {
  var renamed = copy live
  for at, rule in live {
    if not is_temporary(rule, desired) { continue }
    real = desired.first_where(wanted => is_copy(rule, wanted)) else continue
    if at == 0 or live[at - 1] != real { renamed[at] = real }
  }

  renamed
}

// ## By score

// Each pair saves a place in the firewall. Places are compared first, since they're what runs out.
type Score { places_saved: Int = 0, steps_saved: Int = 0 }

Score is Ordered

const steps_to_move = 4
const steps_to_renew_stand_in = 2

type Choice = skip_desired | pair | skip_live

// Finds the best score for every top part of `live` with every top part of `desired`, and the
// choice about their last rules that gives it.
fn pair_by_score(live: [Rule], desired: [Rule]) -> Partners {
  live_names = names_of(live)
  var best = List.filled(desired.size + 1, Score {}), choices = List<List<Choice>>()
  for rule in live {
    is_stand_in = is_temporary(rule, desired)
    var next: List<Score> = [Score {}], chosen = List<Choice>()
    for to, wanted in desired {
      var paired = Score {}
      if rule == wanted {
        paired = best[to].with_pair(steps_to_move)
      } else if is_stand_in and is_copy(rule, wanted) {
        // A stand-in only saves steps if its rule's name is taken, so that it would need a new one.
        paired =
          best[to].with_pair(if live_names.has(wanted.name) { steps_to_renew_stand_in } else { 0 })
      }

      most = max(next[to], max(paired, best[to + 1]))
      chosen.push(
        if next[to] == most { :skip_desired } else if paired == most { :pair } else { :skip_live }
      )
      next.push(most)
    }

    best = next
    choices.push(chosen)
  }

  follow_back(choices, desired.size)
}

fn Score.with_pair(self, steps: Int) -> Score {
  Score { places_saved: @places_saved + 1, steps_saved: @steps_saved + steps }
}

// Collects the pairs that the choices make, from the bottom of both lists to the top.
fn follow_back(choices: [List<Choice>], desired_count: Size) -> Partners {
  var partners = Partners(), from = choices.size, to = desired_count
  while from > 0 and to > 0 {
    choice = choices[from - 1][to - 1]
    if choice is not :skip_desired { from -= 1 }
    if choice is not :skip_live { to -= 1 }
    if choice is :pair { partners[from] = to }
  }

  partners
}

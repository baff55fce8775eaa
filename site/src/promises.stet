// What every question promises the learner. These are proved, and none of it runs. Each subject has
// a file in promises/, and they share these imports.
import ./expectation { Percents, all_changes }
import ./ledger
import ./line { Effect, Km, Kpa, Line, length }
import ./question { Focus, Question, Share, is_far_from, is_swapped }
import ./range { End, Range, Rating, flowing_range, limits, safe_range, setting_km }
import ./shown_range { round_answer, round_inward, rounding_at }
import ./units { Rounding, Unit }
import ./weights { Weights }

part promises/safety, promises/fairness, promises/marking, promises/neglect, promises/psi

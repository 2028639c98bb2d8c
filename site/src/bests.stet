// The best score in each chapter. A chapter's stage is its position in `chapters`.
import ./chapters { chapters }

pub type Bests { by_stage: List<Int?> }
  claim @by_stage.size == chapters.size
  claim every stage, best in @by_stage {
    if best is some(score) { 0 <= score <= chapters[stage].message.phrases.size }
  }

pub fn Bests.new() -> Bests {
  claim every stage in 0..chapters.size { result.best_in(stage) is none }

  Bests { by_stage: List.filled(chapters.size, none) }
}

pub fn Bests.best_in(self, stage: Int) -> Int? {
  require 0 <= stage < chapters.size
  claim if result is some(best) { 0 <= best <= chapters[stage].message.phrases.size }

  @by_stage[stage]
}

pub fn Bests.record(edit self, stage: Int, score: Int) {
  require 0 <= stage < chapters.size and 0 <= score <= chapters[stage].full_marks()
  claim @best_in(stage) == max(score, (old self).best_in(stage) else 0)

  // No best is ever lost or lowered, and no other chapter's is touched.
  claim if (old self).best_in(stage) is some(was) { @best_in(stage) is some(now) and now >= was }
  claim every other in 0..chapters.size {
    other == stage or @best_in(other) == (old self).best_in(other)
  }

  @by_stage[stage] = max(score, @best_in(stage) else 0)
}

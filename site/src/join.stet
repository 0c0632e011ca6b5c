// How the place where the two halves end is graded.

// The gap is the distance between the two tips, and the step is the difference in their heights.
pub data Join { gap: Int, step: Int }

pub table Grade | stars: Int | title: Str {
  missed        | 0          | "No crossing today"
  daring        | 1          | "A daring leap"
  bumpy         | 2          | "A small bump"
  seamless      | 3          | "Seamless!"
}

table grade_of(gap: Int, step: Int) -> Grade {
  0 | 0     => :seamless
  0 | 1     => :bumpy
  0 | 2     => :daring
  1 | 0..=1 => :daring
  _ | _     => :missed
}

pub fn Join.grade(self) -> Grade {
  claim (result == :seamless) == (@gap == 0 and @step == 0)
  claim (result.stars == 3) == (@gap == 0 and @step == 0)
  claim (result.stars == 2) == (@gap == 0 and @step == 1)
  claim (result.stars == 1) == ((@gap == 0 and @step == 2) or (@gap == 1 and 0 <= @step <= 1))
  claim if @gap > 1 or @gap + @step > 2 { result.stars == 0 }

  grade_of(@gap, @step)
}

pub proof fn a_closer_join_never_gets_fewer_stars(closer: Join, further: Join) {
  require 0 <= closer.gap <= further.gap and 0 <= closer.step <= further.step
  claim closer.grade().stars >= further.grade().stars
}

test "the grades" {
  stars = [0, 1, 2].map(gap => [0, 1, 2, 3].map(step => Join { gap, step }.grade().stars))
  expect stars == [[3, 2, 1, 0], [1, 1, 0, 0], [0, 0, 0, 0]]
}

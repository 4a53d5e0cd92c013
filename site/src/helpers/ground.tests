// The kinds of ground that a caption tells of.

// A `taken` pillar is in the trial. Unseen rock is `missed` once the mine is worked out.
pub table Ground | opening: Str {
  floor          | "This roof is"
  wall           | "This wall is"
  pillar         | "This pillar has to stay"
  taken          | "This pillar is only imagined away"
  unseen         | "No miner has seen"
  missed         | "The mine is worked out"
  off_the_bed    | "Sweep the dark"
}

pub fn ground_in(caption: Str) -> Ground {
  Ground.all.first_where(ground => caption.starts_with(ground.opening))
    else panic("this isn't a caption: {caption}")
}

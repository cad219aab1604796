// The medals that a best can earn.
import ./jobs { Job }

pub type Medal = silver | gold

// In pounds a minute.
table targets(job: Job) -> [Int; 2] {
  // The columns are silver and gold.
  :open_floor => [750, 800]
  :tins       => [140, 200]
  :thrift     => [240, 260]
  :roundabout => [270, 320]
  :flat_cans  => [950, 990]
  :clear      => [450, 500]
  :monday     => [620, 700]
}

pub fn Medal.target(self, job: Job) -> Int { targets(job)[Int(self)] }

pub fn earned(job: Job, best: Int) -> Medal? {
  claim (result == :gold) == (best >= Medal.gold.target(job))
  claim (result is none) == (best < Medal.silver.target(job))

  Medal.all.last_where(medal => best >= medal.target(job))
}

// The one to aim for, unless both have been won.
pub fn next(won: Medal?) -> Medal? {
  match won {
    none => :silver
    some(:silver) => :gold
    some(:gold) => none
  }
}

test "a best earns a medal from its target up" {
  (job, silver, gold) = each(
    (Job.open_floor, 750, 800),
    (Job.tins, 140, 200),
    (Job.thrift, 240, 260),
    (Job.roundabout, 270, 320),
    (Job.flat_cans, 950, 990),
    (Job.clear, 450, 500),
    (Job.monday, 620, 700),
  )
  expect [-57, silver - 1, silver, gold - 1, gold].map(best => earned(job, best))
    == [none, none, :silver, :silver, :gold]
}

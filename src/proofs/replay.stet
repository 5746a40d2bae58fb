// What a Replayer's `damaging_runs` holds, and what the loop in `verdict` keeps.
part of replay

spec fn is_shortest_run(run: Size?, crop: Crop, age: Int) -> Bool {
  (every period in crop.periods {
    if period.first_day <= age <= period.last_day { run is some(days) and days <= period.dry_days }
  })
    and (run is none or any period in crop.periods {
      period.first_day <= age <= period.last_day and run == period.dry_days
    })
}

// Whether just `run` dry days lead up to `day`, not counting any before planting.
spec fn Replayer.is_run(self, run: Int, planted: Int, day: Int, gaps: Gaps) -> Bool {
  0 <= run <= day - planted
    and (every each in day - run..day { @is_dry(each, gaps) })
    and (day - run == planted or not @is_dry(day - run - 1, gaps))
}

// Reads the dates and hours, and samples the sun in them.
part of site_file

fn read_sky(file: SiteFile) -> Sky {
  SiteFile { latitude, grid_bearing, dates, sample_minutes, hours, .. } = file
  if hours is some(given) and given.length() < 1m * sample_minutes {
    fail InvalidSite { reason: "the hours are too short for one sample" }
  }

  Sky { latitude, grid_bearing, dates, sample_minutes, hours }
}

// There may only be none if every date is in a polar night.
fn take_samples(sky: Sky) -> List<Sample> {
  samples = sky.samples()
  if samples.is_empty() and sky.has_daylight() {
    fail InvalidSite {
      reason: `the sun is down at every sample. Check "hours" and "sample_minutes"`,
    }
  }

  samples
}

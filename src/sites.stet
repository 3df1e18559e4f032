// Makes one site of longitudes that are whole turns apart, whether before or after they're rounded.
// That takes two steps. `Longitudes` rounds them alike as they're read, and then `id` takes the
// turns out, for comparing two sightings.
import ./angle { Angle }
import ./sky { Site }

// What each longitude was rounded to, the first time that it was read.
pub type Longitudes { rounded: Map<angle.Exact, Angle> }

pub fn Longitudes.new() -> Longitudes { Longitudes { rounded: Map() } }

// -2.58875 and 357.41125 are one site, but they end in half an arcsecond, and would be rounded
// apart. So this returns the site with its longitude as it was the first time.
pub fn Longitudes.as_first_read(edit self, site: Site, exact_longitude: angle.Exact) -> Site {
  Site { ..site, longitude: @rounded.get_or_insert(exact_longitude, site.longitude) }
}

// Sites that have the same id are one site.
pub fn id(site: Site) -> Site { Site { ..site, longitude: angle.wrap(site.longitude) } }

// A visit is one reading of a list, from its first page on. Being read can lower a post, and so
// move it to a later page of the same visit. To leave it out there, each view records where it was
// shown.

// A resident's visits are numbered from 1, in the order that they began, and pages from 0.
pub data PageOfVisit { visit: u32, page: u32 }

const unused = PageOfVisit { visit: 0, page: 0 }

// Where a post was shown, in the four newest of a resident's visits that showed it. They may have
// several going at once, as in two tabs.
pub data Listings { places: [PageOfVisit; 4] = [unused; 4] }
  where every j in 0..4 {
    every i in 0..j { places[i].visit != places[j].visit or places[i].visit == 0 }
  }

// If four newer visits have shown the post, there's no telling whether this one has. It's then
// taken to have, since the resident has certainly seen the post since this visit began.
pub fn Listings.is_before(self, place: PageOfVisit) -> Bool {
  claim if place.page == 0 { not result }

  @places.any(it => it.visit == place.visit and it.page < place.page)
    or (place.page > 0 and @places.all(it => it.visit > place.visit))
}

pub fn Listings.adding(self, place: PageOfVisit) -> Listings {
  // The later pages of this visit leave the post out, whatever other visits do from now on.
  claim every later: PageOfVisit {
    if later.visit == place.visit and later.page > place.page { result.is_before(later) }
  }

  claim every other: PageOfVisit {
    if other.visit > 0 and @is_before(other) { result.is_before(other) }
  }

  // It's hidden from no newer visit.
  claim every newer: PageOfVisit {
    if newer.visit > place.visit and not @is_before(newer) { not result.is_before(newer) }
  }

  var places = @places
  if places.find_where(it => it.visit == place.visit) is some(same) {
    places[same].page = min(places[same].page, place.page)
  } else if places.find_min_by(it => it.visit) is some(oldest)
      and places[oldest].visit < place.visit {
    places[oldest] = place
  }

  Listings { places }
}

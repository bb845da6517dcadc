// Where a street's doorways end up when its shape changes.
import ./numbering { Length, Site, Spot }

pub data Layout { length_cm: Length, sites: List<Site> }
  where every site in sites { site.spot.distance_cm <= length_cm }

// The same street, walked from its other end.
pub fn Layout.reversed(self) -> Layout {
  claim result.length_cm == @length_cm and result.sites.size == @sites.size
  claim every i in 0..@sites.size {
    (was, now) = (@sites[i], result.sites[i])
    now.entrance_id == was.entrance_id
      and now.spot.side != was.spot.side
      and now.spot.distance_cm + was.spot.distance_cm == @length_cm
  }

  sites = @sites.map(site => {
    spot = Spot {
      side: if site.spot.side == :left { :right } else { :left },
      distance_cm: @length_cm - site.spot.distance_cm,
    }

    Site { ..site, spot }
  })

  Layout { length_cm: @length_cm, sites }
}

// One street, with `next` carrying on from this one's end. It's none if that would be too long.
pub fn Layout.followed_by(self, next: Layout) -> Layout? {
  claim (result is none) == (@length_cm + next.length_cm > 100_000_000)
  claim if result is some(whole) {
    whole.length_cm == @length_cm + next.length_cm
      and whole.sites.size == @sites.size + next.sites.size
      and whole.sites[..@sites.size] == @sites
      and every i in 0..next.sites.size {
        is_moved(next.sites[i], whole.sites[@sites.size + i], @length_cm)
      }
  }

  length_cm = try Length.of(@length_cm + next.length_cm)
  Layout { length_cm, sites: @sites + next.sites.map(site => moved(site, @length_cm)) }
}

// The two streets that a cut makes. A doorway right at the cut goes to the second. It's none if the
// second would have no length.
pub fn Layout.divided(self, at_cm: Length) -> (Layout, Layout)? {
  claim (result is none) == (at_cm >= @length_cm)
  claim if result is some((first, second)) {
    first.length_cm == at_cm
      and first.length_cm + second.length_cm == @length_cm
      and first.sites.size + second.sites.size == @sites.size
      and every site in @sites {
        if site.spot.distance_cm < at_cm {
          first.sites.has(site)
        } else {
          any now in second.sites { is_moved(site, now, -at_cm) }
        }
      }
  }

  rest_cm = try Length.of(@length_cm - at_cm)
  near = @sites.filter(site => site.spot.distance_cm < at_cm)
  far = @sites.filter(site => site.spot.distance_cm >= at_cm).map(site => moved(site, -at_cm))
  (Layout { length_cm: at_cm, sites: near }, Layout { length_cm: rest_cm, sites: far })
}

fn moved(site: Site, by_cm: Int) -> Site {
  Site { ..site, spot: Spot { ..site.spot, distance_cm: site.spot.distance_cm + by_cm } }
}

spec fn is_moved(was: Site, now: Site, by_cm: Int) -> Bool {
  now.entrance_id == was.entrance_id
    and now.spot.side == was.spot.side
    and now.spot.distance_cm == was.spot.distance_cm + by_cm
}

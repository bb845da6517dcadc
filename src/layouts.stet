// Where a street's doorways end up when its shape changes.
import ./numbering { Length, Site, Spot }

pub data Layout { length_cm: Length, sites: List<Site> }
  where every site in sites { site.spot.distance_cm <= length_cm }

// The same street, walked from its other end.
pub fn Layout.reversed(self) -> Layout {
  claim result.length_cm == @length_cm and result.sites.size == @sites.size
  claim every i in 0..@sites.size {
    (was, now) = (@sites[i], result.sites[i])
    now.entrance_id == was.entrance_id
      and now.spot.side != was.spot.side
      and now.spot.distance_cm + was.spot.distance_cm == @length_cm
  }

  sites = @sites.map(site => {
    spot = Spot {
      side: if site.spot.side == :left { :right } else { :left },
      distance_cm: @length_cm - site.spot.distance_cm,
    }

    Site { ..site, spot }
  })

  Layout { length_cm: @length_cm, sites }
}

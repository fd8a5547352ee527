// A network that's small enough to route one address at a time, as a model for the tests.
import ./routes { Combination, Link }

// A block among the 16 addresses of 10.0.0.0/28, so that blocks often overlap.
pub type Host = Int where 0 <= it < 16
pub type HostBits = Int where 0 <= it <= 4
pub type Owner = Int where 0 <= it <= 3  // 3 is the upstream.
pub data Small { host: Host, bits: HostBits }

pub fn Small.has(self, host: Int) -> Bool { (host >> @bits) == (@host >> @bits) }

pub fn Small.written(self) -> Text { "10.0.0.{(@host >> @bits) << @bits}/{32 - @bits}" }

pub fn link_of(owner: Owner) -> Link {
  if owner == 3 { :upstream } else { :offer(owner) }
}

pub fn look_up(host: Int, advertised: [(Owner, Small)], bought: Combination) -> Link {
  for bits in 0..=4 {
    for owner in bought + [3] {
      if advertised.any(((by, block)) => by == owner and block.bits == bits and block.has(host)) {
        return link_of(owner)
      }
    }
  }

  :upstream
}

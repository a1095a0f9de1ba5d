// Ranks the links by how surprising they are, and says which of them pass.
import ./corrections { Correction, Family }
import ./links { Link }

pub data RankedLink {
  link: Link,
  p_value: F64,
  adjusted_p_value: F64,
  // Whether it's needed to preserve connectivity. `forest.grow` decides that.
  is_in_forest: Bool = false,
}

// Sorts links by their p-values, and corrects those. Links that tie keep their order.
pub fn rank(
  found: [Link],
  p_values: [F64],
  family: Family,
  correction: Correction,
) -> List<RankedLink> {
  require p_values.size == found.size

  // A NaN would pass no threshold, and so its edge would silently be lost.
  require every p_value in p_values { 0.0 <= p_value <= 1.0 }

  claim every ranked in result { 0.0 <= ranked.adjusted_p_value <= 1.0 }
  claim result.size == found.size and is_in_order(result)
  claim every ranked in result {
    any link in found { identical(ranked.link, link) }
  }

  claim every link in found {
    any ranked in result { identical(ranked.link, link) }
  }

  claim is_permutation(links_of(result), found)

  var tested = List.filled_by(found.size, at => (found[at], p_values[at]))
  tested.sort_by_int(((_, p_value)) => links.sort_key(p_value))
  adjusted = corrections.adjust(tested.map(((_, p_value)) => p_value), family, correction)
  all = List.filled_by(tested.size, at => {
    (link, p_value) = tested[at]
    RankedLink { link, p_value, adjusted_p_value: adjusted[at] }
  })

  prove identical(links_of(all), tested.map(((link, _)) => link))
  all
}

pub fn RankedLink.is_heavy(self, least_weight: F64) -> Bool { @link.weight >= least_weight }

pub fn RankedLink.passes(self, threshold: F64, least_weight: F64) -> Bool {
  @adjusted_p_value <= threshold and @is_heavy(least_weight)
}

// Whether the link is kept even at thresholds that it doesn't pass.
pub fn RankedLink.is_protected(self, preserve_connectivity: Bool) -> Bool {
  preserve_connectivity and @is_in_forest
}

pub fn RankedLink.is_kept(
  self,
  threshold: F64,
  least_weight: F64,
  preserve_connectivity: Bool,
) -> Bool {
  @passes(threshold, least_weight) or @is_protected(preserve_connectivity)
}

// The rest of this file is only for proofs.

pub spec fn RankedLink.touches(self, node: Int) -> Bool {
  @link.source == node or @link.target == node
}

// Whether the most surprising links come first, so that those which pass are always the top ranks.
pub spec fn is_in_order(all: [RankedLink]) -> Bool {
  every later in 0..all.size {
    every earlier in 0..later {
      all[earlier].p_value <= all[later].p_value
        and all[earlier].adjusted_p_value <= all[later].adjusted_p_value
    }
  }
}

pub spec fn links_of(all: [RankedLink]) -> [Link] { all.map(ranked => ranked.link) }

// The comparison of the two listings, and what she has decided about it.
import ./rules/facing { Facing }
import ./rules/lookalikes
import ./rules/matching
import ./sources

live comparison = matching.compare(sources.files)
pub live facing = Facing(@comparison)
pub live pairs = @comparison.pairs
pub live collisions = lookalikes.groups(sources.files.left.keys() + sources.files.right.keys())

// The other paths that differ from this one only in capitals.
pub fn lookalikes_of(path: Str) -> List<Text> {
  (@collisions.get(lookalikes.key(path)) else []).filter(other => other != path)
}

// Warns of dates that have no time zone, or no time.
import ../rules/sides { Side }
import ../rules/stamps { Date }
import ../sources

pub view DateWarnings() {
  live with_zones = listings_with(date => date.has_zone)
  live without_zones = listings_with(date => not date.has_zone)
  live without_times = listings_with(date => date.precision is :day)

  if not @with_zones.is_empty() and not @without_zones.is_empty() {
    <p class="alert warning">
      "Time zones are missing from the listing of {@without_zones.join(" and that of ")}, "
      "though other dates have them. That hides which version was saved last, if the two are "
      "within 24 hours. To get the zones, use “List a folder” on the Listings screen."
    </p>
  }
  if not @without_times.is_empty() {
    <p class="alert warning">
      "Some dates have no times, so two versions with one size and day count as identical."
    </p>
  }
}

// The names of the listings that have such a date, on a file that isn't left out.
fn listings_with(is_such: fn(Date) -> Bool) -> List<Text> {
  Side.all
    .filter(side => sources.as_listed.at(side).any((path, line) => {
      is_such(line.date) and not sources.left_out.at(side).has(path)
    }))
    .map(side => copy sources.names.at(side))
}
